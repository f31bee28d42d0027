<svg xmlns="http://www.w3.org/2000/svg" viewBox="0 0 32 32">
  <path d="M16 0a16 16 0 0 1 0 32H2a2 2 0 0 1-2-2V16A16 16 0 0 1 16 0" fill="#0f6b62"/>
  <text x="16" y="21" fill="#fff" font-family="monospace" font-size="14" font-weight="bold" text-anchor="middle">{;}</text>
</svg>

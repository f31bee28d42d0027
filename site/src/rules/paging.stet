// Splits the sound-alikes into pages, which count from 1.
import ./clashes { Clash }

const page_size = 10

pub fn count_pages(clashes: [Clash]) -> Int { max(clashes.size.ceil_div(page_size), 1) }

pub fn on_page(clashes: [Clash], page: Int) -> [Clash] {
  require 1 <= page <= count_pages(clashes)
  claim result.is_empty() == clashes.is_empty()

  clashes[(page - 1) * page_size..min(page * page_size, clashes.size)]
}

pub proof fn every_set_is_on_a_page(clashes: [Clash], at: Int) {
  require 0 <= at < clashes.size
  claim any page in 1..=count_pages(clashes) {
    any shown in on_page(clashes, page) { identical(shown, clashes[at]) }
  }

  prove identical(on_page(clashes, at / page_size + 1)[at % page_size], clashes[at])
}

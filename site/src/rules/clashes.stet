// Finds the lines that differ in writing but sound the same.
import ./reading { Reading }

// Lines that all sound the same. For each way that they're written, it has their positions.
pub data Clash { spellings: Map<Text, List<Int>> = Map() }

// Returns the line on which each spelling first appears.
pub fn Clash.first_lines(self) -> List<Int> { @spellings.map((_, lines) => lines[0]) }

pub spec fn Clash.lists(self, readings: [Reading], line: Int) -> Bool {
  0 <= line < readings.size
    and @spellings.get(readings[line].written) is some(lines)
    and lines.has(line)
}

spec fn Clash.all_sound_like(self, sound: Str, readings: [Reading]) -> Bool {
  every written, lines in @spellings {
    not lines.is_empty() and every line in lines {
      0 <= line < readings.size
        and readings[line].written == written
        and readings[line].sound() == sound
    }
  }
}

pub spec fn Clash.is_real(self, readings: [Reading]) -> Bool {
  @spellings.size >= 2 and any reading in readings { @all_sound_like(reading.sound(), readings) }
}

pub fn find_clashes(readings: [Reading]) -> List<Clash> {
  // Any two distinct lines with the same wording are reported together.
  claim every a, first in readings {
    every b, second in readings {
      if first.written != second.written and first.words() == second.words() {
        any clash in result { clash.lists(readings, a) and clash.lists(readings, b) }
      }
    }
  }

  // There are no false alarms.
  claim every clash in result { clash.is_real(readings) }

  group_by_sound(readings).values().filter(clash => clash.spellings.size >= 2)
}

fn group_by_sound(readings: [Reading]) -> Map<Text, Clash> {
  claim every line, reading in readings {
    result.get(reading.sound()) is some(group) and group.lists(readings, line)
  }

  claim every sound, group in result {
    group.all_sound_like(sound, readings) and any reading in readings { reading.sound() == sound }
  }

  var groups = Map<Text, Clash>()
  for line, reading in readings {
    edit group = groups.get_or_insert(reading.sound(), Clash {})
    group.spellings.get_or_insert(reading.written, []).push(line)
  }

  groups
}

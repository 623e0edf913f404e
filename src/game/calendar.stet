// An exercise has three turns before each winter, one for each month of autumn.
import json { Json }

pub type Month = september | october | november

pub fn Month.next(self) -> Month? { Month.all.get(Int(self) + 1) }

// Turns are numbered through the whole exercise, so the second winter's September is turn 4.
pub data Turn is Json { number: Int, winter: Int, month: Month }

pub fn Turn.of(winter: Int, month: Month) -> Turn {
  Turn { number: (winter - 1) * Month.all.size + Int(month) + 1, winter, month }
}

expect Turn.of(1, :september).number == 1 and Turn.of(2, :november).number == 6
expect Month.september.next() == :october and Month.november.next() is none

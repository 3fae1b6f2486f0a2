// An explanation is a guess at the file's rate, the picture's rate, and how one became the other.
import ./counting { Counting }
import ./fraction { Fraction, Frames, equal_values_chain, equal_values_reduce_alike }
import ./rate { Rate }
import ./standard { film_in_1001s, frames_in_1001s }

pub type Transfer =
  // The program runs for as long as it did, so a second of the file is a second of the picture.
  | same_speed
  // The same images are played faster or slower, as when a film is sped up for 25 fps television.
  | new_speed

pub data Explanation { file: Rate, picture: Rate, transfer: Transfer }

pub fn all_explanations() -> List<Explanation> {
  claim every explanation: Explanation { result.has(explanation) }
  claim result.all_distinct(explanation => explanation)

  Rate.all.flat_map(file => {
    Rate.all.flat_map(picture => Transfer.all.map(transfer => Explanation {
      file,
      picture,
      transfer,
    }))
  })
}

pub type Mismatch = offset_only | counting | rate | speed

pub fn Explanation.mismatch(self) -> Mismatch {
  spec is_same_rate = frames_in_1001s(@file) == frames_in_1001s(@picture)
  claim (result == :speed) == (@transfer == :new_speed)
  claim if result == :rate { not is_same_rate }
  claim if result == :counting {
    is_same_rate and @file.counting.is_drop_frame() != @picture.counting.is_drop_frame()
  }

  claim if result == :offset_only { @file == @picture }

  if @transfer == :new_speed { return :speed }
  if @file == @picture { return :offset_only }
  if @file.per_second() == @picture.per_second() { :counting } else { :rate }
}

// All that an explanation does to labels. No cue can tell apart two that have the same scaling.
pub data Scaling { from: Counting, to: Counting, ratio: Fraction }

pub fn Explanation.scaling(self) -> Scaling {
  Scaling { from: @file.counting, to: @picture.counting, ratio: @ratio() }
}

// How many of the picture's frames go by for each of the file's.
pub fn Explanation.ratio(self) -> Fraction {
  // So many frames of each side last for the same time, or else carry the same images.
  spec picture_time = result.top * frames_in_1001s(@file)
  spec file_time = result.bottom * frames_in_1001s(@picture)
  claim match @transfer {
    :same_speed => picture_time == file_time
    :new_speed => picture_time * film_in_1001s(@picture) == file_time * film_in_1001s(@file)
  }

  match @transfer {
    :same_speed => ratio_of_rates(@file, @picture)
    :new_speed => Fraction.reduced(cadence(@picture.counting), cadence(@file.counting))
  }
}

// How fast the picture plays, compared with the version that the file was timed to.
pub fn Explanation.speed(self) -> Fraction {
  claim match @transfer {
    :same_speed => result.top == result.bottom
    :new_speed => result.top * film_in_1001s(@file) == result.bottom * film_in_1001s(@picture)
  }

  (unchanged, actual) = (ratio_of_rates(@file, @picture), @ratio())
  (top, bottom) = (unchanged.top * actual.bottom, unchanged.bottom * actual.top)
  prove if @transfer == :new_speed {
    top * film_in_1001s(@file) == bottom * film_in_1001s(@picture)
  }

  speed = Fraction.reduced(top, bottom)
  prove if @transfer == :new_speed {
    speed.equals(film_in_1001s(@picture), film_in_1001s(@file))
  } by {
    equal_values_chain(speed, top, bottom, film_in_1001s(@picture), film_in_1001s(@file))
  }

  speed
}

// Between some rates, such as 25 and 50, the "new" speed would be the old one.
pub fn Explanation.is_redundant(self) -> Bool {
  claim result == (@transfer == :new_speed and film_in_1001s(@file) == film_in_1001s(@picture))

  proof equal_ratios_are_identical(self, Explanation { ..self, transfer: :same_speed })
  @transfer == :new_speed and @ratio() == ratio_of_rates(@file, @picture)
}

fn ratio_of_rates(file: Rate, picture: Rate) -> Fraction {
  claim result.top * (picture.seconds * file.frames)
    == picture.frames * file.seconds * result.bottom

  Fraction.reduced(picture.frames * file.seconds, picture.seconds * file.frames)
}

// How many frames it takes to carry four frames of film. Pulldown spreads them over five.
table cadence(counting: Counting) -> Int {
  :by_24 or :by_25      => 4
  :by_30 or :by_30_drop => 5
  :by_50                => 8
  :by_60 or :by_60_drop => 10
}

// So comparing two corrections with `==` finds all that are the same.
pub proof fn equal_ratios_are_identical(a: Explanation, b: Explanation) {
  claim if a.ratio().equals(b.ratio().top, b.ratio().bottom) { a.ratio() == b.ratio() }

  (first, second) = (unreduced(a), unreduced(b))
  prove a.ratio() == Fraction.reduced(first.top, first.bottom)
  prove b.ratio() == Fraction.reduced(second.top, second.bottom)
  if a.ratio().equals(b.ratio().top, b.ratio().bottom) {
    equal_values_chain(first, b.ratio().top, b.ratio().bottom, second.top, second.bottom)
    equal_values_reduce_alike(first.top, first.bottom, second.top, second.bottom)
  }
}

spec fn unreduced(explanation: Explanation) -> Fraction {
  (file, picture) = (explanation.file, explanation.picture)
  match explanation.transfer {
    :same_speed => Fraction {
      top: picture.frames * file.seconds,
      bottom: picture.seconds * file.frames,
    }
    :new_speed => Fraction { top: cadence(picture.counting), bottom: cadence(file.counting) }
  }
}

// So a converted cue passes midnight once at most.
pub proof fn half_a_day_scales_to_under_a_day(explanation: Explanation, count: Frames) {
  require count.abs() <= explanation.file.counting.frames_per_day() / 2
  claim explanation.ratio().scale(count).abs() < explanation.picture.counting.frames_per_day()

  (ratio, half) = (explanation.ratio(), explanation.file.counting.frames_per_day() / 2)
  day = explanation.picture.counting.frames_per_day()
  prove -day < ratio.scale(-half) and ratio.scale(half) < day

  // Any other count lands between those two.
  fraction.scaling_keeps_order(ratio, -half, count)
  fraction.scaling_keeps_order(ratio, count, half)
}

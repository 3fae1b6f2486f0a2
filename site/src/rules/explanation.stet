// An explanation is a guess at the file's rate, the picture's rate, and how one became the other.
import ./counting { Counting }
import ./fraction { Fraction }
import ./rate { Rate }

pub type Transfer =
  // The program runs for as long as it did, so a second of the file is a second of the picture.
  | same_speed
  // The same images are played faster or slower, as when a film is sped up for 25 fps television.
  | new_speed

pub data Explanation { file: Rate, picture: Rate, transfer: Transfer }

pub fn all_explanations() -> List<Explanation> {
  claim every explanation: Explanation { result.has(explanation) }

  Rate.all.flat_map(file => {
    Rate.all.flat_map(picture => Transfer.all.map(transfer => Explanation {
      file,
      picture,
      transfer,
    }))
  })
}

pub type Mismatch = offset_only | counting | rate | speed

pub fn Explanation.mismatch(self) -> Mismatch {
  if @transfer == :new_speed { return :speed }
  if @file == @picture { return :offset_only }
  if @file.per_second() == @picture.per_second() { :counting } else { :rate }
}

// All that an explanation does to labels. No cue can tell apart two that have the same scaling.
pub data Scaling { from: Counting, to: Counting, ratio: Fraction }

pub fn Explanation.scaling(self) -> Scaling {
  Scaling { from: @file.counting, to: @picture.counting, ratio: @ratio() }
}

// How many of the picture's frames go by for each of the file's.
pub fn Explanation.ratio(self) -> Fraction {
  match @transfer {
    :same_speed => ratio_of_rates(@file, @picture)
    :new_speed => Fraction.reduced(cadence(@picture.counting), cadence(@file.counting))
  }
}

// How fast the picture plays, compared with the version that the file was timed to.
pub fn Explanation.speed(self) -> Fraction {
  (unchanged, actual) = (ratio_of_rates(@file, @picture), @ratio())
  Fraction.reduced(unchanged.top * actual.bottom, unchanged.bottom * actual.top)
}

// Between some rates, such as 25 and 50, the "new" speed would be the old one.
pub fn Explanation.is_redundant(self) -> Bool {
  @transfer == :new_speed and @ratio() == ratio_of_rates(@file, @picture)
}

fn ratio_of_rates(file: Rate, picture: Rate) -> Fraction {
  claim result.top * (picture.seconds * file.frames)
    == picture.frames * file.seconds * result.bottom

  Fraction.reduced(picture.frames * file.seconds, picture.seconds * file.frames)
}

// How many frames it takes to carry four frames of film. Pulldown spreads them over five.
table cadence(counting: Counting) -> Int {
  :by_24 or :by_25      => 4
  :by_30 or :by_30_drop => 5
  :by_50                => 8
  :by_60 or :by_60_drop => 10
}

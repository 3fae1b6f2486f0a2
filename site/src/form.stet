// A sheet as the page holds it. Each segment carries the key of its fields, so that its undo steps
// go with it when others are added or removed.
import ./aim
import ./rules/rate { Rate }
import ./rules/sheet { Sheet, Tolerance, TypedSegment, max_segments }

pub data KeyedSegment { key field_key: Text, typed: TypedSegment }

fn with_new_key(take typed: TypedSegment) -> KeyedSegment {
  KeyedSegment { field_key: aim.new_key(), typed }
}

pub type KeyedSegments = List<KeyedSegment> where 1 <= it.size <= max_segments

pub data Form {
  segments: KeyedSegments,
  file_rate: Rate?,
  picture_rate: Rate?,
  tolerance: Tolerance,
}

pub fn Form.new(take sheet: Sheet) -> Form {
  Sheet { segments, file_rate, picture_rate, tolerance } = take sheet
  Form { segments: segments.map(it => with_new_key(it)), file_rate, picture_rate, tolerance }
}

pub fn Form.sheet(self) -> Sheet {
  Form { segments, file_rate, picture_rate, tolerance } = self
  Sheet { segments: segments.map(it => it.typed), file_rate, picture_rate, tolerance }
}

pub fn Form.add_segment_after(edit self, segment: Size) {
  @segments.insert(segment + 1, with_new_key(TypedSegment {}))
}

pub fn Form.remove_segment(edit self, segment: Size) {
  _ = @segments.remove(segment)

  // The focus goes to the segment before, but a Ctrl+Z now wouldn't be meant for that one.
  @segments[segment - 1].field_key = aim.new_key()
}

// The pipeline as it stood at a review.
import json { Json }
import ./pipeline { Pipeline }

// A snapshot has its own copy of the deals, the odds, the quotas and the names, with the time and
// the note of its review. No other file can write its fields, and this one has no function that
// does.
pub type Snapshot {
  pub readonly id: Text,
  pub readonly taken_at: Moment,
  pub readonly note: Text,
  pub readonly pipeline: Pipeline,
}

pub Snapshot is Json { is_saved = true }

pub fn Snapshot.new(id: Str, taken_at: Moment, note: Str, pipeline: Pipeline) -> Snapshot {
  claim identical(result.pipeline, pipeline)
  claim result.id == id and result.taken_at == taken_at and result.note == note

  Snapshot { id, taken_at, note, pipeline }
}

pub fn Snapshot.with_id(self, id: Str) -> Snapshot {
  claim result.id == id and identical(Snapshot { ..result, id: @id }, self)

  Snapshot { ..self, id }
}

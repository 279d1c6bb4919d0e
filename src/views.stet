// A record as the JSON replies show it.
import json { Json }
import time { Date }
import ./clock
import ./entry { Entry }
import ./mark { Mark, Status }
import ./ruling { Reason, Ruling }
import ./state { Slot }

pub data MarkView { status: Status, arrival: Text? }
MarkView is Json { writes_null = true }

pub data RulingView {
  status: Status,
  arrival: Text?,
  reason: Reason?,  // none if it's withheld
  by: Text,
  at: time.Timestamp,
  lapsed: Bool,
}

RulingView is Json { writes_null = true }

pub data RecordView {
  student: Text,
  date: Date,
  period: Text,
  status: Status,
  arrival: Text?,
  late_minutes: Int?,
  conflict: Bool,
  class_register: MarkView?,
  front_desk: MarkView?,
  ruling: RulingView?,
}

pub RecordView is Json { writes_null = true }

fn mark_view(mark: Mark) -> MarkView {
  MarkView { status: mark.status, arrival: mark.arrival.map(minute => clock.format(minute)) }
}

fn ruling_view(ruling: Ruling) -> RulingView {
  MarkView { status, arrival } = mark_view(ruling.mark)
  at = time.Timestamp.of(ruling.at.round_down(1s))
  RulingView { status, arrival, reason: ruling.reason, by: ruling.by, at, lapsed: ruling.is_lapsed }
}

pub fn record_view(slot: Slot, entry: Entry) -> RecordView {
  (date, student, period) = slot
  MarkView { status, arrival } = mark_view(entry.reported())
  RecordView {
    student,
    date,
    period,
    status,
    arrival,
    late_minutes: entry.late_minutes(),
    conflict: entry.is_conflict(),
    class_register: entry.class_register.map(mark => mark_view(mark)),
    front_desk: entry.front_desk.map(mark => mark_view(mark)),
    ruling: entry.ruling.map(ruling => ruling_view(ruling)),
  }
}

pub fn RecordView.without_reason(self) -> RecordView {
  RecordView { ..self, ruling: @ruling.map(ruling => RulingView { ..ruling, reason: none }) }
}

// Lists each piece that a draft plays, with the tape that the producer copies to mix it.
import json { Json }
import ./cutting
import ./handles { HandleMs }
import ./running_order { Slot }
import ./spans { Span }
import ./tapes { Tape }
import ./withdrawals { Withdrawal }

// `item` is its clip's position in the draft, and `at_ms` is when it begins in the episode.
pub data Cut { item: Int, clip_id: Int, tape_id: Int, at_ms: Int, span: Span, pull: Span }
pub Cut is Json

// The slots were laid out under these same withdrawals.
pub fn cuts_of(
  slots: [Slot],
  withdrawals: [Withdrawal],
  used: Map<Int, Tape>,
  handle_ms: HandleMs,
) -> List<Cut> {
  remains = cutting.remains_after(withdrawals)
  var cuts = List<Cut>()
  for item, slot in slots {
    :clip(clip) = slot.content else continue
    tape = used.get(clip.tape_id) else panic("a foreign key keeps a clip's tape")
    var at_ms = slot.at_ms
    for span in clip.pieces {
      pull = handles.pull(span, tape, remains, handle_ms)
      cuts.push(Cut { item, clip_id: clip.clip_id, tape_id: clip.tape_id, at_ms, span, pull })
      at_ms += span.length_ms()
    }
  }

  cuts
}

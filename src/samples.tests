// Builds the server's own values, for tests that call its functions directly.
import ./spans { Ms, Span }
import ./withdrawals { Withdrawal }

pub fn span(start_ms: Ms, end_ms: Ms) -> Span { Span { start_ms, end_ms } }

pub fn withdrawal(tape_id: Int, start_ms: Ms, end_ms: Ms) -> Withdrawal {
  Withdrawal {
    id: 1,
    tape_id,
    speaker_id: 1,
    span: span(start_ms, end_ms),
    withdrawn_at: Moment.epoch(),
  }
}

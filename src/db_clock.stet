// The database's clock, which dates withdrawals, and is the same for every copy of the server.
import server/db { Tx }
import server/row

// Returns when the transaction began, which is before it read anything.
pub fn transaction_start(edit tx: Tx) -> Moment { row.required(tx.one<Moment>("select now()")) }

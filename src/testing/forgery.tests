// A ledger as it's laid out in bytes, with none of its rules, so that a test can make one up.
import ../ledger { Holder, Payment }

pub data ForgedLedger { coins: List<ForgedCoin>, payment_count: Int }
pub data ForgedCoin { first_holder: Holder, holder: Holder, history: List<Payment> }

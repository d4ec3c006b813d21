// Runs of keys that the tests of screen 5 share.
import ../desk { clear, down, up }

// Types a date into an entry's form, which leaves the cursor in its amount.
pub const dated = clear + "2026-12-02\t"

// From claim 1 to claim 4, and back.
pub const to_flood = down + down + down
pub const to_pipe = up + up + up

// In the revised year, these set off all of claim 4's overpayment, and pay out the rest on claim 1.
pub const set_off = "5" + to_flood + "s\t" + dated + "\r"
pub const pay_rest = to_pipe + "p" + dated + "\r"

// From screen 5 of the example, this pays out the flood by its settled claim 3.
pub const pay_flood = down + down + "i" + clear + "2026-10-20\tCheque 1050\r"

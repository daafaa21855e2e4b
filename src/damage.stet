// The failure for a store whose files don't hold what this program wrote.

pub data Damaged { problem: Text }

pub fn damaged(problem: Str) -> Damaged { Damaged { problem } }

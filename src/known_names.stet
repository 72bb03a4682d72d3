// The names that were given with --known. Each has one *turn*, in the order given, before the
// search chooses anything by itself. If its turn proposes nothing, the name is *passed over*.
import ./shortlist { Id }

// A name as it was given, and the substances that answer to it.
pub data KnownName { name: Text, ids: Set<Id> }

// What came of a name's turn.
pub data Turn { name: Text, is_passed_over: Bool }

// How many substances the turns proposed.
pub spec fn proposed_in(turns: [Turn]) -> Int { turns.count(turn => not turn.is_passed_over) }

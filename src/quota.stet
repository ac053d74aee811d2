// What a session and the ledger tell each other: how many bytes the session holds, and how many it
// may.

pub const max_memory = 512 << 20
pub const squeeze = 4  // A session may hold this many times what the server has to spare.

pub data Usage {
  groups: Size = 0,      // the client's own, which are all that count against a chain
  unfinished: Size = 0,  // the part of `groups` that's in chains which could be abandoned
  questions: Size = 0,   // everything else, which the open questions hold
}

pub fn Usage.total(self) -> Int { @groups + @questions }

pub data Quota {
  memory: Size = max_memory,  // for the client's own groups, whatever any question holds
  spare: Int = max_memory,    // what's left in the server after every group and every question
  reprieve: Size = 0,         // what `memory` will gain from chains that have to give way first
}

// The most that the client's own groups may hold without losing a chain.
pub fn Quota.with_reprieve(self) -> Int { @memory + @reprieve }

pub fn Quota.is_outgrown_by(self, usage: Usage) -> Bool { usage.groups > @with_reprieve() }

// How much a session may hold in all. Unlike `memory`, this falls as questions take up the server.
pub fn Quota.with_questions(self) -> Size { min(@memory, squeeze * @spare.clamp(0, max_memory)) }

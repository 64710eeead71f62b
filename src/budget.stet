// Counts the work of the reports, in steps of a few nanoseconds. Memory is paid for in steps too,
// so one limit bounds both.
//
// A job that may only use some of the steps gets a Budget of its own, and what it spent is charged
// to the larger one afterward.

const steps_per_byte = 4

// An example, or its counted bytes, are short up to this length.
pub const short_length = 1 << 16

// What a step pays for, in an example that has to be longer.
const bytes_per_step = 8

pub type Budget {
  pub readonly limit: Int?,
  pub readonly spent: Int = 0,
  pub readonly held: Int = 0,  // Bytes that will be given back.
  most_held: Int = 0,
}

pub fn Budget.new(limit: Int?) -> Budget { Budget { limit } }

pub fn Budget.is_spent(self) -> Bool { @limit is some(limit) and @spent >= limit }

// Returns the steps that are left, or none if there's no limit.
pub fn Budget.left(self) -> Int? { max((try @limit) - @spent, 0) }

// Returns one of this many equal parts of what's left.
pub fn Budget.share(self, parts: Int) -> Int? { (try @left()).ceil_div(max(parts, 1)) }

// Returns this many steps, or what's left if that's less.
pub fn Budget.up_to(self, steps: Int?) -> Int? { @left().map(left => min(left, steps else left)) }

// Starts on a new job, which can reuse the memory that earlier ones held.
pub fn Budget.renew(edit self, limit: Int?) { (@limit, @spent, @held) = (limit, 0, 0) }

pub fn Budget.spend(edit self, steps: Int) { @spent += steps }

// Pays for work before it's done. If there's too little left, that's all spent instead.
pub fn Budget.affords(edit self, steps: Int) -> Bool {
  @spent += min(steps, @left() else steps)
  not @is_spent()
}

// Pays for making a long example.
pub fn Budget.affords_example(edit self, size: Int) -> Bool { @affords(size / bytes_per_step) }

// Pays for memory that isn't given back.
pub fn Budget.keep(edit self, bytes: Int) { @spend(steps_per_byte * bytes) }

// Pays for memory that's given back later, if so much hasn't been held before. Like `affords`, it
// says whether there was enough left.
pub fn Budget.hold(edit self, bytes: Int) -> Bool {
  if not @affords(steps_per_byte * max(@held + bytes - @most_held, 0)) { return false }
  @held += bytes
  @most_held = max(@most_held, @held)
  true
}

// Gives back all but this many bytes.
pub fn Budget.release_to(edit self, held: Int) { @held = held }

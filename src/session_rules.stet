// The rules on what one volunteer sees, which hold in each session by itself.
import ./design { Pair }
import ./sessions { Trial }

pub type PerSession = Int where it >= 1, "should be a count of at least 1"
pub type Gap = Int where it >= 0, "should be a count of at least 0"

pub data SessionRules {
  unique_pairs: Bool = false,
  max_per_session: PerSession? = none,
  gap: Gap = 0,
}

// In the order in which they're named.
pub table Rule    | option: Str {
  unique_pairs    | "--unique-pairs"
  max_per_session | "--max-per-session"
  gap             | "--gap"
}

pub fn SessionRules.has(self, rule: Rule) -> Bool {
  match rule {
    :unique_pairs => @unique_pairs
    :max_per_session => @max_per_session is not none
    :gap => @gap > 0
  }
}

pub fn SessionRules.is_empty(self) -> Bool {
  not @has(:unique_pairs) and not @has(:max_per_session) and not @has(:gap)
}

// A rule that a session is too long for, and the most trials that it allows.
pub data Overrun { rule: Rule, longest: i128 }

// The first rule that no session of this length can keep, whichever of the faces it shows.
pub fn SessionRules.overrun(self, face_count: Size, length: Size) -> Overrun? {
  // The three limits on a session's length that README.md gives, in its order.
  spec too_few_pairs = @unique_pairs and 2 * length > face_count * (face_count - 1)
  spec too_few_showings = @max_per_session is some(cap) and 2 * length > face_count * cap
  spec too_few_faces = @gap > 0 and face_count < 2 * min(length, @gap + 1)
  claim match result {
    none => not too_few_pairs and not too_few_showings and not too_few_faces
    some(found) => match found.rule {
      :unique_pairs => too_few_pairs
      :max_per_session => too_few_showings and not too_few_pairs
      :gap => too_few_faces and not too_few_pairs and not too_few_showings
    }
  }

  faces = i128(face_count)
  pair_count = faces * (faces - 1) / 2
  if @unique_pairs and length > pair_count {
    return Overrun { rule: :unique_pairs, longest: pair_count }
  }

  if @max_per_session is some(most) and length > faces * most / 2 {
    return Overrun { rule: :max_per_session, longest: faces * most / 2 }
  }

  // Any `gap + 1` trials in a row have to show different faces.
  if @gap > 0 and @gap >= faces / 2 and length > faces / 2 {
    return Overrun { rule: :gap, longest: faces / 2 }
  }

  none
}

// The most trials of a session that can show one face.
fn SessionRules.most_showings(self, face_count: Size, length: Size) -> Size {
  spaced = length.ceil_div(min(@gap, length) + 1)
  partners = if @unique_pairs { face_count - 1 } else { length }
  min(spaced, min(partners, @max_per_session else length))
}

// Lowers each face's limit for the whole study to what the sessions can hold. Lists that keep the
// rules and the given limits keep these too.
pub fn SessionRules.tighten(self, limits: [Size], budget: Size, session_count: Size) -> List<Size> {
  claim result.size == limits.size and every face, limit in limits { result[face] <= limit }
  claim if @is_empty() { result == limits }

  if @is_empty() { return copy limits }
  (length, longer) = (budget / session_count, budget % session_count)
  most = longer * @most_showings(limits.size, length + 1)
    + (session_count - longer) * @most_showings(limits.size, length)
  limits.map(limit => Size(min(limit, most)))
}

// What the faces have beyond `usual` showings each comes to at most `spare` in all.
pub data Allowance { usual: Int = 0, spare: Int = 0 }

// A session is some runs of `gap + 1` trials, each of which shows a face at most once, and a few
// trials that are left over. Only the faces in those can be shown more often than there are runs.
pub fn SessionRules.allowance(
  self,
  face_count: Size,
  budget: Size,
  session_count: Size,
) -> Allowance {
  var allowance = Allowance {}
  for session in 0..session_count {
    length = (budget - session).ceil_div(session_count)
    run = min(@gap, length - 1) + 1
    most = @most_showings(face_count, length)
    allowance.usual += min(most, length / run)
    if most > length / run { allowance.spare += 2 * (length % run) }
  }

  allowance
}

// Rule 9 of NOTES.md, of trials in running order.
pub spec fn SessionRules.hold_for(self, trials: [Trial]) -> Bool {
  (if @unique_pairs { are_pairs_unique(trials) })
    and (if @max_per_session is some(most) { is_no_face_over(trials, most) })
    and (if @gap > 0 { are_faces_apart(trials, @gap) })
}

pub spec fn are_pairs_unique(trials: [Trial]) -> Bool {
  every later in 0..trials.size {
    every earlier in 0..later {
      if trials[earlier].session == trials[later].session {
        not sessions.is_either_way(trials[earlier].pair, trials[later].pair)
      }
    }
  }
}

pub spec fn is_no_face_over(trials: [Trial], most: Int) -> Bool {
  every session: Size, face: Size { times_in_session(trials, session, face) <= most }
}

pub spec fn times_in_session(trials: [Trial], session: Int, face: Int) -> Int {
  trials.count(
    trial => trial.session == session and (trial.pair.left == face or trial.pair.right == face)
  )
}

// Each session's trials are together, so those between two of them are its own.
pub spec fn are_faces_apart(trials: [Trial], gap: Int) -> Bool {
  (every at in 1..trials.size { trials[at - 1].session <= trials[at].session })
    and every later in 0..trials.size {
      every earlier in 0..later {
        if trials[earlier].session == trials[later].session
            and share_face(trials[earlier].pair, trials[later].pair) {
          later - earlier - 1 >= gap
        }
      }
    }
}

spec fn share_face(a: Pair, b: Pair) -> Bool {
  a.left == b.left or a.left == b.right or a.right == b.left or a.right == b.right
}

// Checks finished lists, in running order. It shares nothing with the search that made them.
pub fn SessionRules.are_kept_by(self, trials: [Trial]) -> Bool {
  claim if result { @hold_for(trials) }

  if @unique_pairs and not has_unique_pairs(trials) { return false }
  if @max_per_session is some(most) and not shows_at_most(trials, most) { return false }
  @gap == 0 or has_gap(trials, @gap)
}

fn has_unique_pairs(trials: [Trial]) -> Bool {
  claim if result { are_pairs_unique(trials) }

  var seen = Set<(Size, Pair)>()
  for trial in trials {
    if not seen.add((trial.session, trial.pair.unordered())) { return false }
  }

  true
}

fn shows_at_most(trials: [Trial], most: PerSession) -> Bool {
  claim if result { is_no_face_over(trials, most) }

  var shown = Map<(Size, Size), Int>()
  for at, trial in trials {
    invariant every session: Size, face: Size {
      times_in_session(trials[..at], session, face) <= (shown.get((session, face)) else 0)
    }

    shown.increment((trial.session, trial.pair.left))
    shown.increment((trial.session, trial.pair.right))
  }

  shown.all((_, times) => times <= most)
}

fn has_gap(trials: [Trial], gap: Gap) -> Bool {
  claim if result { are_faces_apart(trials, gap) }

  var last_shown = Map<(Size, Size), Size>()
  for at, trial in trials {
    invariant are_faces_apart(trials[..at], gap)
    invariant every done in 0..at {
      last_shown.get((trials[done].session, trials[done].pair.left)) is some(last) and done <= last
    }

    invariant every done in 0..at {
      last_shown.get((trials[done].session, trials[done].pair.right)) is some(last) and done <= last
    }

    // Another session's trials mustn't count toward a gap.
    if at > 0 and trial.session < trials[at - 1].session { return false }
    left = (trial.session, trial.pair.left)
    right = (trial.session, trial.pair.right)
    if last_shown.get(left) is some(earlier) and at - earlier <= gap { return false }
    if last_shown.get(right) is some(earlier) and at - earlier <= gap { return false }
    last_shown[left] = at
    last_shown[right] = at
  }

  true
}

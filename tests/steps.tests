// The steps that the table and its plain version take together, and the ways to choose them.
import random
import taskwatch { LiveState }
import ./plain { group_count }

pub type Change =
  | charge(u8)
  | set_state(LiveState)
  | set_memory(u8)
  | hog_memory(u8)
  | adopt
  | move(Group)
  | exit(i32)

pub type Group = Int where 0 <= it < group_count
pub type ReaderId = Int where 0 <= it <= 2
pub type Amount = Int where 1 <= it <= 6
pub type Bits = Int where 0 <= it <= 6

// A u8 picks a live task. To advance is to open a cursor, read it or poll it, whichever comes next.
pub type Step =
  | spawn(u8)
  | spawn_into(u8, Group)
  | change(u8, Change)
  | open(ReaderId)
  | advance(ReaderId, Amount, Amount)
  | open_groups(ReaderId)
  | advance_groups(ReaderId, Amount, Amount)
  | resize(Bits)
  | resize_groups(Bits)

pub const small_steps: List<Step> = [
  :spawn(0),
  :change(1, :charge(1)),
  :change(0, :exit(0)),
  :advance(0, 1, 1),
  :advance(1, 6, 6),
]

pub const small_group_steps: List<Step> = [
  :change(0, :charge(1)),
  :change(0, :move(0)),
  :change(0, :move(1)),
  :advance_groups(0, 1, 1),
  :advance_groups(1, 6, 6),
]

pub const small_resizing_steps: List<Step> = [
  :spawn(0),
  :change(0, :exit(0)),
  :advance(0, 1, 1),
  :resize(0),
  :resize(2),
]

// Reader 0 is quick, reader 1 is slower, and reader 2 often falls behind.
pub fn random_step(edit rng: random.Rng) -> Step {
  pick = u8(rng.below(256))
  match rng.below(100) {
    0..=11 => :spawn(pick)
    12..=21 => :change(pick, :exit(i32(rng.below(3))))
    22..=37 => :change(pick, :charge(u8(rng.below(4))))
    38..=43 => :change(pick, :set_state(if rng.below(2) == 0 { :running } else { :sleeping }))
    44..=47 => :change(pick, :set_memory(u8(rng.below(2))))
    48..=49 => :change(pick, :adopt)
    50..=79 => :advance(0, 6, 6)
    80..=95 => :advance(1, 1 + rng.below(6), 1 + rng.below(6))
    else => :advance(2, 1 + rng.below(6), 1 + rng.below(6))
  }
}

// Half the steps are as above. The group readers have those three speeds too.
pub fn random_step_with_groups(edit rng: random.Rng) -> Step {
  pick = u8(rng.below(256))
  match rng.below(100) {
    0..=49 => random_step(edit rng)
    50..=52 => :spawn_into(pick, rng.below(group_count))
    53..=55 => :change(pick, :exit(0))
    56..=65 => :change(pick, :move(rng.below(group_count)))
    66..=69 => :change(pick, :hog_memory(u8(rng.below(3))))
    70..=86 => :advance_groups(0, 6, 6)
    87..=96 => :advance_groups(1, 1 + rng.below(6), 1 + rng.below(6))
    else => :advance_groups(2, 1 + rng.below(6), 1 + rng.below(6))
  }
}

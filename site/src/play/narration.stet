// Puts a round into words.
import ../rules/game { reunion_reward }
import ../rules/passages { reaches_edge }
import ./households { household }
import ./newsreel { Happening }
import ./round { Round }
import ./still { Still }

pub type Tone = calm | good | urgent | bad
pub data Remark { text: Text, tone: Tone = :calm }

// The one thing that the player most needs to know now.
pub fn commentary(round: Round) -> Remark {
  if round.lesson == :rescue {
    return Remark {
      text: "The gold wall would seal a family in. Press now to skip it, for one token.",
      tone: :urgent,
    }
  }

  if round.lesson == :reunion {
    return Remark {
      text: "The gold wall keeps two groups apart. Skip it, and their reunion earns {reunion_reward} tokens.",
      tone: :urgent,
    }
  }

  if round.news_on_show() is some(what) { return describe(what) }
  in_danger = round.in_danger()
  if in_danger.is_empty() { return Remark { text: small_talk(round) } }
  Remark { text: "This row would seal in the {surnames(in_danger)}!", tone: :urgent }
}

fn describe(what: Happening) -> Remark {
  match what {
    :opened(_) => Remark { text: "You skipped a wall, for one token." }
    :out_of_reach => Remark { text: "Wait until a wall turns gold." }
    :out_of_tokens => Remark { text: "You have no tokens left.", tone: :bad }
    :trapped(families, _) => Remark { text: "The {surnames(families)} are trapped.", tone: :bad }
    :reunited(pair, _) => Remark {
      text: "The {surnames([pair.first, pair.second])} are reunited. You earn {reunion_reward} tokens!",
      tone: :good,
    }
  }
}

fn small_talk(round: Round) -> Str {
  if round.game.free_count() == 0 { return "Everyone is trapped. The tractor is finishing up." }
  if round.game.maze.is_finished() { return "The maze is finished. Off to the picnic!" }
  if round.game.tokens == 0 {
    return "You have no tokens. Only a lucky reunion can earn more."
  }

  if round.field.help == :unaided {
    return "Trace the passages. Will everyone still have a way out?"
  }

  "Each color shows where a group can walk. Keep a way out for every one."
}

pub fn hindsight(still: Still) -> Remark {
  if still.trapped.is_empty() { return Remark { text: "Nobody was trapped in this row." } }
  Remark { text: "The {surnames(still.trapped)} were trapped in this row.", tone: :bad }
}

fn surnames(numbers: [Int]) -> Text {
  names = numbers.map(number => household(number).surname)
  last = names.size - 1
  if last == 0 { names[0] } else { "{names[..last].join(", ")} and {names[last]}" }
}

expect surnames([1]) == "Brennans"
expect surnames([0, 2, 7]) == "Abaras, Castillos and Holms"

// How one family is doing.
pub fn standing(round: Round, number: Int) -> Remark {
  require 0 <= number < round.game.families.size
  claim (result.text == "Trapped")
    == not reaches_edge(round.game.maze, round.game.families[number].cell())

  if round.game.families[number].is_trapped { return Remark { text: "Trapped", tone: :bad } }
  if round.warns_of(number) { return Remark { text: "In danger", tone: :urgent } }
  leader = round.outlooks[number].leader
  size = round.outlooks.count(outlook => outlook.leader == leader)
  match round.walkers[number].whereabouts {
    :at_gate => Remark { text: "At the gate" }
    :out => Remark { text: "Out", tone: :good }
    :inside if size == 1 => Remark { text: "Alone" }
    :inside => Remark { text: "Group of {size}", tone: :good }
  }
}

pub fn name(round: Round) -> Text {
  number = round.wild_number() else return round.field.title
  "{round.field.title} {number}"
}

pub fn headline(round: Round) -> Str {
  match round.stars() {
    0 => "Lost in the corn"
    1 => "Some got out"
    2 => "Everyone got out!"
    else => "All out, all together!"
  }
}

// The results and the saved picture both have this line.
pub fn tally(round: Round) -> Text {
  game = round.game
  openings = game.openings().with_noun("opening", "openings")
  reunions = game.reunions.with_noun("reunion", "reunions")
  retries = if round.retries == 0 { "" } else { ", {round.retries.with_noun("retry", "retries")}" }
  out = "{game.free_count()} of {game.families.size} families out"
  "{name(round)}: {out}, {openings}, {reunions}{retries}"
}

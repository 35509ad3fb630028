// What the badge reader and the courtrooms may say, a line at a time.
import time
import ./clerk { Event }
import ./room { Courtroom, PanelSize }
import ./waiting_order { Badge, Time }

pub type Sender = badge_reader | courtroom(Courtroom)

pub table Mistake | message: Str {
  not_a_badge     | "expected a badge number or `done`"
  not_a_command   | "expected `request SIZE`, `more SIZE`, `return BADGE...`, `recall BADGE...`, `excuse BADGE...`, `cancel`, `next` or `done`"
  bad_size        | "a panel's size has to be a whole number, 1 or more"
  bad_badge       | "a badge has to be a whole number"
  no_time         | "expected a time first, such as 08:30 or 08:30:15"
  has_time        | "a line may begin with a time only under --replay"
}

pub fn is_blank_or_comment(line: [u8]) -> Bool { line.trim() is [] | ['#', ..] }

fn parse(sender: Sender, line: [u8]) -> Event {
  text = line.utf8_lossy()
  words = text.words().list()
  match sender {
    :badge_reader => match words {
      ["done"] => :close_check_in
      [word] => :check_in(parse_badge(word) else fail Mistake.not_a_badge)
      else => fail Mistake.not_a_badge
    }
    :courtroom(courtroom) => match words {
      ["request", size] => :request(courtroom, parse_size(size) else fail Mistake.bad_size)
      ["more", size] => :more(courtroom, parse_size(size) else fail Mistake.bad_size)
      ["return", _, ..] => :return_jurors(courtroom, parse_badges(words[1..]))
      ["recall", _, ..] => :recall(courtroom, parse_badges(words[1..]))
      ["excuse", _, ..] => :excuse(courtroom, parse_badges(words[1..]))
      ["cancel"] => :cancel(courtroom)
      ["next"] => :next_trial(courtroom)
      ["done"] => :close_courtroom(courtroom)
      else => fail Mistake.not_a_command
    }
  }
}

// Parses a line of a live day, which takes its time from the clock.
pub fn parse_live(sender: Sender, line: [u8]) -> Event {
  if line.words().first() is some(word) and time.TimeOfDay.parse(word) is not none {
    fail Mistake.has_time
  }

  parse(sender, line)
}

// Parses a line of a recorded day, which begins with its time.
pub fn parse_timed(sender: Sender, line: [u8]) -> (Time, Event) {
  trimmed = line.trim()
  first_word = trimmed.words().first() else fail Mistake.no_time
  time_of_day = time.TimeOfDay.parse(first_word) else fail Mistake.no_time
  (time_of_day.ms_since_midnight() / 1000, parse(sender, trimmed[first_word.size..]))
}

fn parse_badge(word: Str) -> Badge? { Badge.of(try word.parse_digits(10)) }

fn parse_badges(words: [Str]) -> List<Badge> {
  words.map(word => parse_badge(word) else fail Mistake.bad_badge)
}

fn parse_size(word: Str) -> PanelSize? { PanelSize.of(try word.parse_digits(10)) }

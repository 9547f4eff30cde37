// Works out what the player means by a line.
import ./feast { Item }
import ./hosts { Bird }
import ./mention { NamedBird }
import ./phrase { Phrase }
import ./question { Question }
import ./words

pub type Command =
  | ask(Question)
  | share(Item, Bird)
  | work(Item?)  // none for whichever chore is waiting
  | listen(Bird)
  | see_table
  | see_hosts
  | help
  | leave
  | quit  // leaves, and ends a season too

// What's wrong with a command as it was typed. No seat can be shared or done as a chore, so there
// is no need to ask which one "the seat" is.
pub type Mistake = share_with_whom | too_many_birds | seat_as_gift | seat_as_chore | listen_to_whom

spec fn names_only(said: [Text], bird: Bird) -> Bool {
  every each: Bird { said.has(each.name) == (each == bird) }
}

// A line is a question unless it begins with a command's word. A question mark overrules that word,
// as in "Share the soup with whom, Dove?", and so does a sign that a host is being spoken to.
pub fn read(line: Str, name: Phrase) -> Command {
  // A gift of a dish is for the one bird that the line names.
  claim if succeeds and result is :share(dish, bird) and dish.kind == :dish {
    names_only(words.split(line), bird)
  }

  said = words.split(line)
  if is_quit(said) { return :quit }
  is_question = said.size > 1 and line.has('?')
  verb = if is_question { "" } else { said.first() else "" }
  match verb {
    "share" | "give" if not words.has_any(said, "me us") => read_gift(said)
    "listen" if mention.items(said).is_empty() and not mention.has_seat_word(said) =>
      :listen(mention.first_bird(mention.birds(said)) else fail Mistake.listen_to_whom)
    "table" | "look" => :see_table
    "hosts" | "birds" => :see_hosts
    "help" | "" if not is_question => :help
    "leave" if said.size == 1 => :leave
    "work" if said.size == 1 => :work(none)
    "work" | "wash" | "fetch" | "sweep" => :work(read_chore(said))
    else => {
      asked = question.read(said, name)
      :ask(Question { ..asked, bird: called_host(line) else asked.bird })
    }
  }
}

fn read_gift(said: [Text]) -> Command {
  claim if succeeds {
    result is :share(dish, bird) and (dish.kind != :dish or names_only(said, bird))
  }

  (birds, items) = (mention.birds(said), mention.items(said))
  if items.any(item => item.kind == :dish) and are_several(birds) { fail Mistake.too_many_birds }
  bird = mention.first_bird(birds) else fail Mistake.share_with_whom
  if items.is_empty() {
    fail if mention.has_seat_word(said) { Mistake.seat_as_gift } else { Mistake.share_with_whom }
  }

  :share(question.only_item(items), bird)
}

// Whether they aren't all the same bird.
fn are_several(named: [NamedBird]) -> Bool { named.any(each => each.bird != named[0].bird) }

fn read_chore(said: [Text]) -> Item {
  items = mention.items(said)
  if items.is_empty() and mention.has_seat_word(said) { fail Mistake.seat_as_chore }
  question.only_item(items)
}

// This is the one command that can be typed in place of a name.
pub fn is_quit(said: [Text]) -> Bool { said is ["quit" | "exit"] }

const pauses = ascii_set(",.;:!?")

// The first host whose name is set off by punctuation, as in "Is Eagle saving the fish, Dove?"
fn called_host(line: Str) -> Bird? {
  line.split_in(pauses)
    .filter_map(part => {
      [word] = words.split(part) else return none
      Bird.from_name(word)
    })
    .first()
}

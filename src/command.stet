// Works out what the player means by a line.
import ./feast { Item }
import ./hosts { Bird }
import ./phrase { Phrase }
import ./question { Question }
import ./words

pub type Command =
  | ask(Question)
  | share(Item, Bird)
  | work(Item?)  // none for whichever chore is waiting
  | listen(Bird)
  | see_table
  | see_hosts
  | help
  | leave

pub type Incomplete = share_with_whom | share_with_which | listen_to_whom

spec fn names_only(said: [Text], bird: Bird) -> Bool {
  every each: Bird { said.has(each.name) == (each == bird) }
}

// A line is a question unless it begins with a command's word. A question mark overrules that word,
// as in "Share the soup with whom, Dove?", and so does a sign that a host is being spoken to.
pub fn read(line: Str, name: Phrase) -> Command {
  // A gift of a dish is for the one bird that the line names.
  claim if succeeds and result is :share(dish, bird) and dish.kind == :dish {
    names_only(words.split(line), bird)
  }

  said = words.split(line)
  is_question = said.size > 1 and line.has('?')
  verb = if is_question { "" } else { said.first() else "" }
  match verb {
    "share" | "give" if not said.any(word => words.is_among(word, "me us")) => read_gift(said)
    "listen" if question.items_in(said).is_empty() =>
      :listen(question.bird_in(said) else fail Incomplete.listen_to_whom)
    "table" | "look" => :see_table
    "hosts" | "birds" => :see_hosts
    "help" | "" if not is_question => :help
    "leave" | "quit" | "exit" if said.size == 1 => :leave
    "work" if said.size == 1 => :work(none)
    "work" | "wash" | "fetch" | "sweep" => :work(question.item_in(said))
    else => {
      asked = question.read(said, name)
      :ask(Question { ..asked, bird: called_host(line) else asked.bird })
    }
  }
}

fn read_gift(said: [Text]) -> Command {
  claim if succeeds {
    result is :share(dish, bird) and (dish.kind != :dish or names_only(said, bird))
  }

  has_dish = question.items_in(said).any(item => item.kind == :dish)
  if has_dish and names_several_birds(said) { fail Incomplete.share_with_which }
  bird = question.bird_in(said) else fail Incomplete.share_with_whom
  dish = question.item_in(said) catch :no_item { fail Incomplete.share_with_whom }
  :share(dish, bird)
}

// "Eagle's wine" names Eagle too.
fn names_several_birds(said: [Text]) -> Bool {
  claim if not result {
    every one: Bird, other: Bird {
      if said.has(one.name) and said.has(other.name) { one == other }
    }
  }

  Bird.all.count(bird => said.has(bird.name) or said.has("{bird.name}'s")) > 1
}

// Whether the line ends a whole season, where "leave" only ends one feast.
pub fn is_quit(line: Str) -> Bool { words.split(line) is ["quit" | "exit"] }

const pauses = ascii_set(",.;:!?")

// The first host whose name is set off by punctuation, as in "Is Eagle saving the fish, Dove?"
fn called_host(line: Str) -> Bird? {
  line.split_in(pauses)
    .filter_map(part => {
      [word] = words.split(part) else return none
      Bird.from_name(word)
    })
    .first()
}

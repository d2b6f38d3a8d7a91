// The terms that authors have marked as secret.
//
// Each person has a row of their own for each secret that they have open, under the number of the
// notice that told them of it. Terms are kept out of the index of passages, since a release would
// pass them on there, and its readers could then find out that a term matters.
import server/store
import ./passages { Term }
import ./rooms { Name }

// `number` is that of the owner's own notice, and `marked_in` that of their message.
pub data Secret { owner: Name, number: Int, marked_in: Int, term: Term, circle: List<Name> }

pub type Secrets { rows: store.Table<(Name, Int), Secret> = store.Table() }
pub Secrets is store.Tables

pub fn Secrets.new() -> Secrets { Secrets {} }

// The secret that a person has open under a number, if any.
pub spec fn Secrets.at(self, key: (Name, Int)) -> Secret? { @rows.row(key) }

// Whether the person's rows are the same in both.
pub spec fn Secrets.is_same_for(self, other: Secrets, person: Name) -> Bool {
  every key: (Name, Int) { key.0 != person or @at(key) == other.at(key) }
}

pub spec fn Secrets.has_open(self, person: Name, secret: Secret) -> Bool {
  any key: (Name, Int) { key.0 == person and @at(key) == secret }
}

// Whether the sender has the secret open, and their text would take its term to somebody who isn't
// in the circle of any that they have open with that owner and term.
pub spec fn Secrets.forbids(
  self,
  sender: Name,
  secret: Secret,
  text: Str,
  audience: [Name],
) -> Bool {
  @has_open(sender, secret) and secret.term.is_in(text) and any member in audience {
    every other: Secret {
      not (@has_open(sender, other) and other.admits(member, secret))
    }
  }
}

spec fn Secret.admits(self, person: Name, like: Secret) -> Bool {
  @owner == like.owner and @term == like.term and @circle.has(person)
}

// The secrets that the person has open, oldest first.
pub fn Secrets.open_for(self, person: Name) -> List<Secret> {
  @rows.keys_in(:under(person)).map(key => @rows.get(key) else panic("the key has a row"))
}

pub proof fn lists_what_is_open(secrets: Secrets, person: Name) {
  claim if secrets.open_for(person) returns open {
    every secret: Secret { open.has(secret) == secrets.has_open(person, secret) }
  }
}

pub proof fn same_rows_open_alike(a: Secrets, b: Secrets, person: Name) {
  require a.is_same_for(b, person)
  claim a.open_for(person) == b.open_for(person)

  in_a = a.rows.keys_in(:under(person))
  in_b = b.rows.keys_in(:under(person))
  prove every key in in_a { key.0 == person and b.at(key) is not none and in_b.has(key) }
  prove every key in in_b { key.0 == person and a.at(key) is not none and in_a.has(key) }
  same_members_sorted(in_a, in_b, (x, y) => x < y)
}

pub fn Secrets.get(self, person: Name, number: Int) -> Secret? { @rows.get((person, number)) }

// Returns the person's own number for the secret, or none if they don't have it open.
pub fn Secrets.number_of(self, person: Name, secret: Secret) -> Int? {
  claim if result is some(number) { @at((person, number)) == secret }
  claim if result is none {
    every key: (Name, Int) { key.0 != person or @at(key) != secret }
  }

  for row in @rows.all().under(person) {
    if row.value() == secret { return row.key().1 }
  }

  none
}

// An owner has each of their secrets open until they lift it.
pub fn Secrets.count_owned(self, owner: Name) -> Int {
  @open_for(owner).count(secret => secret.owner == owner)
}

pub fn Secrets.open(edit self, person: Name, number: Int, take secret: Secret) {
  @rows.insert((person, number), secret)
}

pub fn Secrets.close(edit self, person: Name, number: Int) { @rows.remove((person, number)) }

// A secret whose term a message would take to somebody outside its circle.
pub data Exposure { secret: Secret, outsiders: List<Name> }

pub spec fn has_exposure(found: [Exposure], secret: Secret) -> Bool {
  any exposure in found { exposure.secret == secret }
}

// Returns those of a sender's open secrets that hold their message, in the same order.
pub fn exposures(open: [Secret], text: Str, audience: [Name]) -> List<Exposure> {
  claim every secret: Secret {
    has_exposure(result, secret)
      == (open.has(secret) and secret.term.is_in(text) and any member in audience {
        every other in open { not other.admits(member, secret) }
      })
  }

  found = passages.found_in(text, open.map(secret => secret.term))
  used = open.filter(secret => found.has(secret.term))
  insiders = insiders_of(used)
  used.filter_map(secret => exposure_of(secret, audience, insiders))
}

// An owner, a term, and somebody for whom they've marked it.
type Insider = (Name, Term, Name)

// Secrets with the same owner and term share one circle.
fn insiders_of(used: [Secret]) -> Set<Insider> {
  claim every secret: Secret {
    every person: Name {
      result.has((secret.owner, secret.term, person))
        == any other in used { other.admits(person, secret) }
    }
  }

  Set.of(used.flat_map(secret => secret.circle.map(person => (secret.owner, secret.term, person))))
}

fn exposure_of(secret: Secret, audience: [Name], insiders: Set<Insider>) -> Exposure? {
  outsiders = audience.filter(member => not insiders.has((secret.owner, secret.term, member)))
  if outsiders.is_empty() { none } else { Exposure { secret, outsiders } }
}

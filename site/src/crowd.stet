// The two tour groups, and where their members stand.
import json { Json }
import ./stones { Stone }

pub table Side | title: Str {
  red          | "Red Hats"
  blue         | "Blue Caps"
}

pub fn Side.rival(self) -> Side {
  claim result != self

  if self == :red { :blue } else { :red }
}

pub type Role = photographer | child | adult
pub Role is Json

pub data Person { side: Side, role: Role }

pub fn Person.new(side: Side, role: Role) -> Person { Person { side, role } }

pub const everyone = [
  Person(:red, :photographer),
  Person(:red, :child),
  Person(:red, :adult),
  Person(:blue, :photographer),
  Person(:blue, :child),
  Person(:blue, :adult),
]

pub fn Person.name(self) -> Str {
  match (@side, @role) {
    (:red, :photographer) => "Rosa"
    (:red, :child) => "Pip"
    (:red, :adult) => "Otto"
    (:blue, :photographer) => "Hugo"
    (:blue, :child) => "Mimi"
    (:blue, :adult) => "Vera"
  }
}

// Each poser can hold a hand at two heights.
pub table Pose | role: Role | hand: u8 {
  child_low    | :child     | 2
  child_high   | :child     | 3
  adult_low    | :adult     | 4
  adult_high   | :adult     | 5
}

pub data Group { photographer: Stone, child: Stone, adult: Stone }
pub data Crowd { red: Group, blue: Group }

// The groups arrive at the front corners, as mirror images. At noon each is one move from the
// Tower, so that a newcomer sees the trick at once.
pub const arrivals = Crowd {
  red: Group { photographer: Stone(1, 6), child: Stone(3, 5), adult: Stone(2, 6) },
  blue: Group { photographer: Stone(7, 6), child: Stone(5, 5), adult: Stone(6, 6) },
}

pub fn Crowd.stone_of(self, person: Person) -> Stone {
  group = if person.side == :red { @red } else { @blue }
  match person.role {
    :photographer => group.photographer
    :child => group.child
    :adult => group.adult
  }
}

pub fn Crowd.has_someone_on(self, stone: Stone) -> Bool {
  claim result == any person: Person { @stone_of(person) == stone }

  everyone.any(person => @stone_of(person) == stone)
}

pub fn Crowd.place(edit self, person: Person, stone: Stone) {
  claim every other: Person {
    @stone_of(other) == if other == person { stone } else { (old self).stone_of(other) }
  }

  edit group = if person.side == :red { @red } else { @blue }
  match person.role {
    :photographer => group.photographer = stone
    :child => group.child = stone
    :adult => group.adult = stone
  }
}

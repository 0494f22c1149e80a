// Works out which names belong to one person, from the disguises that a visitor knows of.
import ./entries { Disguise }

// Two names are one person just when a chain of disguises leads from one to the other.
pub spec fn are_chained(disguises: [Disguise], a: Str, b: Str) -> Bool {
  last = disguises.last() else return a == b
  rest = disguises[..disguises.size - 1]
  are_chained(rest, a, b)
    or (are_chained(rest, a, last.mask) and are_chained(rest, last.wearer, b))
    or (are_chained(rest, a, last.wearer) and are_chained(rest, last.mask, b))
}

pub type Identities { real_names: Map<Text, Text> }

// The name that's left when every known mask has come off.
pub fn Identities.real_name(self, name: Str) -> Text { @real_names.get(name) else name }

pub fn Identities.new(disguises: [Disguise]) -> Identities {
  claim every a: Text, b: Text {
    (result.real_name(a) == result.real_name(b)) == are_chained(disguises, a, b)
  }

  // A real name isn't a mask in its turn, and isn't made up.
  claim every name: Text {
    result.real_name(result.real_name(name)) == result.real_name(name)
  }

  claim every name: Text {
    result.real_name(name) == name
      or any disguise in disguises { result.real_name(name) == disguise.wearer }
  }

  var identities = Identities { real_names: Map() }
  for done, disguise in disguises {
    invariant every a: Text, b: Text {
      (identities.real_name(a) == identities.real_name(b)) == are_chained(disguises[..done], a, b)
    }

    // A merge moves everyone who had the mask's real name, so nobody is left pointing at it.
    invariant every name: Text {
      identities.real_name(identities.real_name(name)) == identities.real_name(name)
    }

    // It only hands out the wearer's real name, which is the wearer or an earlier one.
    invariant every name: Text {
      identities.real_name(name) == name
        or any known in disguises { identities.real_name(name) == known.wearer }
    }

    identities.merge(identities.real_name(disguise.mask), identities.real_name(disguise.wearer))
  }

  identities
}

fn Identities.merge(edit self, mask: Str, wearer: Str) {
  for _, edit real_name in @real_names {
    if real_name == mask { real_name = wearer }
  }

  if not @real_names.has(mask) { @real_names[mask] = wearer }
}

// The harm that mustn't happen: someone whom no known disguise names is taken for someone else.
pub proof fn nobody_is_joined_without_a_reveal(disguises: [Disguise], name: Str, other: Str) {
  require name != other
  require every disguise in disguises { disguise.mask != name and disguise.wearer != name }

  claim Identities(disguises).real_name(name) != Identities(disguises).real_name(other)

  stays_unchained(disguises, name)
}

proof fn stays_unchained(disguises: [Disguise], name: Str) {
  require every disguise in disguises { disguise.mask != name and disguise.wearer != name }

  claim every other: Text { are_chained(disguises, name, other) == (name == other) }

  if disguises.size > 0 { stays_unchained(disguises[..disguises.size - 1], name) }
}

test "a mask over a mask leads to the real name, whichever comes off first" {
  outer = Disguise { mask: "Nobody", wearer: "The Owl" }
  inner = Disguise { mask: "The Owl", wearer: "Ann" }
  for disguises in [[outer, inner], [inner, outer]] {
    names = ["Nobody", "The Owl", "Ann", "Bo"].map(name => Identities(disguises).real_name(name))
    expect names == ["Ann", "Ann", "Ann", "Bo"]
  }
}

test "two people who pose as each other are one person" {
  swapped = [Disguise { mask: "Ann", wearer: "Bo" }, Disguise { mask: "Bo", wearer: "Ann" }]
  expect Identities(swapped).real_name("Ann") == Identities(swapped).real_name("Bo")
}

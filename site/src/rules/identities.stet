// Works out which names belong to one person, from the disguises that a visitor knows of.
import ./entries { Disguise }

// Two names are one person just when a chain of joining disguises leads from one to the other.
pub spec fn are_chained(disguises: [Disguise], a: Str, b: Str) -> Bool {
  claim if a == b { result }

  last = disguises.last() else return a == b
  rest = disguises[..disguises.size - 1]
  are_chained(rest, a, b)
    or (are_chained(rest, a, last.mask) and are_chained(rest, last.wearer, b))
    or (are_chained(rest, a, last.wearer) and are_chained(rest, last.mask, b))
}

// A disguise joins just when its mask's wearers are all one person, by those that joined before it.
// Any other mask is shared.
pub spec fn are_the_ones_that_join(joining: [Disguise], disguises: [Disguise]) -> Bool {
  (every earlier, it in joining {
    disguises.has(it) and has_one_wearer(it.mask, disguises, joining[..earlier])
  })
    and every it in disguises {
      joining.has(it) == has_one_wearer(it.mask, disguises, joining)
    }
}

pub proof fn any_order_joins_alike(joining: [Disguise], one: [Disguise], other: [Disguise]) {
  require are_the_ones_that_join(joining, one)
  require every it: Disguise { one.has(it) == other.has(it) }

  claim are_the_ones_that_join(joining, other)
}

spec fn has_one_wearer(mask: Str, disguises: [Disguise], joining: [Disguise]) -> Bool {
  every one in disguises {
    every other in disguises {
      if one.mask == mask and other.mask == mask { are_chained(joining, one.wearer, other.wearer) }
    }
  }
}

// `joining` has the disguises that join a mask to its wearer, in the order that they did.
pub type Identities { pub readonly joining: List<Disguise>, real_names: Map<Text, Text> }
  claim every a: Text, b: Text {
    ((@real_names.get(a) else a) == (@real_names.get(b) else b)) == are_chained(@joining, a, b)
  }
  claim every it in @joining {
    (@real_names.get(it.mask) else it.mask) == (@real_names.get(it.wearer) else it.wearer)
  }
  // A real name isn't a mask in its turn, and isn't made up.
  claim every _, real_name in @real_names {
    (@real_names.get(real_name) else real_name) == real_name
      and any disguise in @joining { disguise.wearer == real_name }
  }
  // Only a mask that has been joined to its wearer gives up its name.
  claim every name, real_name in @real_names {
    real_name == name or any disguise in @joining { disguise.mask == name }
  }

// The name that's left when every mask that isn't shared has come off.
pub fn Identities.real_name(self, name: Str) -> Text { @real_names.get(name) else name }

pub fn Identities.new(disguises: [Disguise]) -> Identities {
  claim are_the_ones_that_join(result.joining, disguises)
  claim every it in disguises {
    result.joining.has(it)
      or any other in disguises { other.mask == it.mask and other.wearer != it.wearer }
  }

  claim terminates

  var identities = Identities { joining: [], real_names: Map() }
  var waiting: List<Disguise> = disguises

  // Joining one mask can show that the wearers of another are one person.
  loop {
    decreases waiting.size

    // Each disguise that has joined had the right to, when it did.
    invariant every earlier, it in identities.joining {
      disguises.has(it) and has_one_wearer(it.mask, disguises, identities.joining[..earlier])
    }

    invariant every it in identities.joining {
      has_one_wearer(it.mask, disguises, identities.joining)
    }

    invariant every it: Disguise {
      waiting.has(it) == (disguises.has(it) and not identities.joining.has(it))
    }

    // A mask's disguises all join, or all wait.
    invariant every one in waiting {
      every other in identities.joining { one.mask != other.mask }
    }

    shared = identities.masks_of_several(disguises)
    ready = waiting.filter(it => not shared.has(it.mask))
    if ready.is_empty() { return identities }

    spec before = identities.joining
    for done, disguise in ready {
      invariant identities.joining == before + ready[..done]
      invariant every earlier, it in identities.joining {
        has_one_wearer(it.mask, disguises, identities.joining[..earlier])
      }

      invariant every it in before + ready {
        has_one_wearer(it.mask, disguises, identities.joining)
      }

      prove every it in identities.joining {
        if it.mask == disguise.mask {
          identities.real_name(it.wearer) == identities.real_name(disguise.wearer)
        }
      }

      identities.join(disguise)
    }

    waiting = waiting.filter(it => shared.has(it.mask))
  }
}

// The masks whose wearers aren't all one person so far.
fn Identities.masks_of_several(self, disguises: [Disguise]) -> Set<Text> {
  claim every mask: Text {
    result.has(mask) == not has_one_wearer(mask, disguises, @joining)
  }

  var wearer_of = Map<Text, Text>(), masks = Set<Text>()
  for done, disguise in disguises {
    invariant every mask, wearer in wearer_of {
      any it in disguises { it.mask == mask and @real_name(it.wearer) == wearer }
    }

    invariant every it in disguises[..done] {
      masks.has(it.mask) or wearer_of.get(it.mask) == @real_name(it.wearer)
    }

    invariant every mask in masks { not has_one_wearer(mask, disguises, @joining) }

    wearer = @real_name(disguise.wearer)
    if wearer_of.get_or_insert(disguise.mask, wearer) != wearer { masks.add(disguise.mask) }
  }

  masks
}

fn Identities.join(edit self, disguise: Disguise) {
  // If the mask already had someone else under it, this would make the two of them one.
  proved require @real_name(disguise.mask) == disguise.mask
    or @real_name(disguise.mask) == @real_name(disguise.wearer)

  claim @joining == old @joining + [disguise]

  (mask, wearer) = (@real_name(disguise.mask), @real_name(disguise.wearer))
  for _, edit real_name in @real_names {
    if real_name == mask { real_name = wearer }
  }

  if not @real_names.has(mask) { @real_names[mask] = wearer }
  @joining.push(disguise)
}

// The harm that mustn't happen: someone whom no known disguise names is taken for someone else.
//
// No other claim says all of this. The rule for who is joined rests on `are_chained`, and would
// share a slip in that. The harm that `Web.new` rules out says that such a person is nobody's other
// name, but not that nobody else takes theirs.
pub proof fn nobody_is_joined_without_a_reveal(disguises: [Disguise], name: Str, other: Str) {
  require name != other
  require every disguise in disguises { disguise.mask != name and disguise.wearer != name }

  claim Identities(disguises).real_name(name) != Identities(disguises).real_name(other)
}

test "a mask over a mask leads to the real name, whichever comes off first" {
  outer = Disguise { mask: "Nobody", wearer: "The Owl" }
  inner = Disguise { mask: "The Owl", wearer: "Ann" }
  for disguises in [[outer, inner], [inner, outer]] {
    names = ["Nobody", "The Owl", "Ann", "Bo"].map(name => Identities(disguises).real_name(name))
    expect names == ["Ann", "Ann", "Ann", "Bo"]
  }
}

test "two people who pose as each other are one person" {
  swapped = [Disguise { mask: "Ann", wearer: "Bo" }, Disguise { mask: "Bo", wearer: "Ann" }]
  expect Identities(swapped).real_name("Ann") == Identities(swapped).real_name("Bo")
}

test "a mask whose wearers are one person has that person's name, in any order" {
  var disguises: List<Disguise> = [
    Disguise { mask: "Fox", wearer: "Owl" },
    Disguise { mask: "Fox", wearer: "Ann" },
    Disguise { mask: "Owl", wearer: "Ann" },
  ]

  disguises.swap(0, each(0, 1, 2))
  disguises.swap(1, each(1, 2))
  names = ["Fox", "Owl", "Ann", "Bo"]
  expect names.map(name => Identities(disguises).real_name(name)) == ["Ann", "Ann", "Ann", "Bo"]
  disguises.push(Disguise { mask: "Owl", wearer: "Bo" })
  expect names.map(name => Identities(disguises).real_name(name)) == ["Fox", "Owl", "Ann", "Bo"]
}

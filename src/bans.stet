// What the words of a hospital's rules forbid, as README.md and NOTES.md give it. Only claims use
// this.
import ./decorations { Decoration, read_decoration }
import ./fibers { Fiber, Origin, read_fiber, read_main_name }
import ./forms { Form, key_of }
import ./policies { Policy }

// Whether the policy is just what the form says, apart from how wide a hole may be.
pub spec fn is_stated(form: Form, policy: Policy) -> Bool {
  (every fiber: Fiber { policy.rules_out(fiber) == bans_fiber(form, fiber) })
    and (every decoration: Decoration {
      policy.forbidden_decorations.has(decoration) == bans_decoration(form, decoration)
    })
    and form.value("seams") is some(seams)
    and policy.forbidden_seams.has(:flat) == (seams is not "flat" | "any")
    and policy.forbidden_seams.has(:raised) == (seams != "any")
    and form.value("holes") is some(holes)
    and match policy.holes {
      :forbidden => holes == "none"
      :up_to(_) => holes.starts_with("up to ")
      :allowed => holes == "any"
    }
}

pub spec fn bans_fiber(form: Form, fiber: Fiber) -> Bool {
  opaque

  (form.value("forbidden fibers") is some(list) and forbids(list, fiber))
    or (form.value("allowed fibers") is some(list) and not allows(list, fiber))
}

// Whether these are just the fibers that the form names. With no allowed list, all are allowed.
pub spec fn are_fibers_listed(form: Form, allowed: [Fiber], forbidden: [Fiber]) -> Bool {
  (every fiber: Fiber {
    allowed.has(fiber)
      == if form.value("allowed fibers") is some(list) {
        lists(list, name => is_main_name_of(name, fiber))
      } else {
        true
      }
  })
    and every fiber: Fiber {
      forbidden.has(fiber)
        == (form.value("forbidden fibers") is some(list)
          and lists(list, name => is_a_name_of(name, fiber)))
    }
}

pub proof fn what_is_listed_is_banned(form: Form, allowed: [Fiber], forbidden: [Fiber]) {
  require are_fibers_listed(form, allowed, forbidden)

  claim every fiber: Fiber {
    bans_fiber(form, fiber) == (fiber.is_covered_by(forbidden) or not fiber.is_covered_by(allowed))
  }
}

pub spec fn bans_decoration(form: Form, decoration: Decoration) -> Bool {
  (form.value("forbidden decorations") is some(list)
      and lists(list, name => names(name, decoration)))
    or (form.value("allowed decorations") is some(list)
      and not lists(list, name => names(name, decoration)))
}

// Whether a list takes in everything, or has a name that matches.
pub spec fn lists(list: Str, matches: pure fn(Str) -> Bool) -> Bool {
  list is "all" | "any" or (list != "none" and any item in list.split(',') { matches(item.trim()) })
}

// Whether each name in a list is one that's known.
pub spec fn knows(list: Str, is_known: pure fn(Str) -> Bool) -> Bool {
  list is "all" | "any" | "none" or every item in list.split(',') { is_known(item.trim()) }
}

// A forbidden list takes any name that a yarn's label could use.
pub spec fn forbids(list: Str, fiber: Fiber) -> Bool {
  any named: Fiber {
    covers(named, fiber) and lists(list, name => is_a_name_of(name, named))
  }
}

// An allowed list takes only a fiber's main name.
pub spec fn allows(list: Str, fiber: Fiber) -> Bool {
  any named: Fiber {
    covers(named, fiber) and lists(list, name => is_main_name_of(name, named))
  }
}

// In these two, a group's name is also a name of each fiber in it.
pub spec fn is_a_name_of(name: Str, fiber: Fiber) -> Bool {
  if is_group(name) { return key_of(name) == fiber.origin.name }
  read_fiber(name) returns named and named == fiber
}

pub spec fn is_main_name_of(name: Str, fiber: Fiber) -> Bool {
  if is_group(name) { return key_of(name) == fiber.origin.name }
  read_main_name(name) returns named and named == fiber
}

pub spec fn names(name: Str, decoration: Decoration) -> Bool {
  read_decoration(name) returns named and named == decoration
}

spec fn is_group(name: Str) -> Bool {
  any origin: Origin { key_of(name) == origin.name }
}

// Whether a rule that names one fiber is about the other.
pub spec fn covers(named: Fiber, fiber: Fiber) -> Bool {
  fiber == named
    or (named is :wool and fiber is :superwash_wool)
    or (named is :viscose and fiber is :bamboo)
}

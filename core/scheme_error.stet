// The reasons for which a scheme is refused, how each is worded, and what each has to mean.
import ./member { Member, comes_after, has_name, highest_rates }
import ./plan { most_entries }
import ./rule { Role }

// `program` may be a tax's name too.
pub data Link { program: Text, counts: Text }

pub data Deduction { program: Text, deducts: Text }

pub type SchemeError =
  | duplicate_name(Text)
  // What's counted may be a tax, or nothing at all.
  | unknown_program(Link)
  // This could mean once or twice, or be a slip for another program's name.
  | counted_twice(Link)
  // Each program counts the next, and the last counts the first.
  | circle(List<Text>)
  | tax_name_taken(Text)
  | unknown_tax(Deduction)
  | deducted_twice(Deduction)
  // Each counts or deducts the next, and at least one is a tax.
  | circle_with_tax(List<Text>)
  // These are the taxes that have a rate above zero.
  | tax_rates_too_high(List<Text>)
  // Taxes count too.
  | too_many_programs

SchemeError is Shown {
  fn text(self) -> Text {
    match self {
      :duplicate_name(name) => "two programs are named {name}"
      :unknown_program(link) => "{link.program} counts {link.counts}, which isn't a program"
      :counted_twice(link) => "{link.program} counts {link.counts} twice"
      :circle(names) => "these programs count each other in a circle: {names.join(", ")}"
      :tax_name_taken(name) => "a tax is named {name}, and so is a program or another tax"
      :unknown_tax(link) => "{link.program} deducts {link.deducts}, which isn't a tax"
      :deducted_twice(link) => "{link.program} deducts {link.deducts} twice"
      :circle_with_tax(names) => {
        "these programs and taxes count or deduct each other in a circle: {names.join(", ")}"
      }
      :tax_rates_too_high(names) => {
        "the highest rates of these taxes add up to over 90%: {names.join(", ")}"
      }
      :too_many_programs => "the scheme has over {most_entries.with_commas()} programs and taxes"
    }
  }
}

// What the refusal says of these members is so. The limits are written out, so that this checks
// `max_tax_rate` and `most_entries`.
pub spec fn is_true_of(problem: SchemeError, members: [Member]) -> Bool {
  match problem {
    :duplicate_name(name) => is_named_again(members, :program, name)
    :tax_name_taken(name) => is_named_again(members, :tax, name)
    :unknown_program(link) => is_unknown(members, link.program, :program, link.counts)
    :unknown_tax(link) => is_unknown(members, link.program, :tax, link.deducts)
    :counted_twice(link) => is_needed_twice(members, link.program, :program, link.counts)
    :deducted_twice(link) => is_needed_twice(members, link.program, :tax, link.deducts)
    :circle(names) => is_circle(names, members)
      and every name in names { has_name(members, :program, name) }
    :circle_with_tax(names) => is_circle(names, members)
      and any name in names { has_name(members, :tax, name) }
    :tax_rates_too_high(names) => highest_rates(members) > 9000
      and names == members.filter(member => member.tax_rate() > 0).map(member => copy member.name())
    :too_many_programs => members.size > 10_000
  }
}

// The programs come first, so a program can only have the name of an earlier program.
spec fn is_named_again(members: [Member], role: Role, name: Str) -> Bool {
  any j, member in members {
    member.role() == role
      and member.name() == name
      and any earlier in members[..j] { earlier.name() == name }
  }
}

spec fn is_unknown(members: [Member], name: Str, role: Role, needed: Str) -> Bool {
  not has_name(members, role, needed)
    and any member in members { member.name() == name and member.needs(role).has(needed) }
}

spec fn is_needed_twice(members: [Member], name: Str, role: Role, needed: Str) -> Bool {
  any member in members {
    member.name() == name and any j, each in member.needs(role) {
      each == needed and member.needs(role)[..j].has(needed)
    }
  }
}

pub spec fn is_circle(names: [Text], members: [Member]) -> Bool {
  names.size > 0
    and is_link(members, names[names.size - 1], names[0])
    and every at in 1..names.size { is_link(members, names[at - 1], names[at]) }
}

spec fn is_link(members: [Member], name: Str, needed: Str) -> Bool {
  any member in members { member.name() == name and comes_after(member, needed) }
}

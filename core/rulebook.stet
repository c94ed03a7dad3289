// Checks the caller's rules once, and indexes them for planning.

import ./rule { Rule }

// A rule in one direction. A two-way rule has a second link, whose `from` and `to` are exchanged.
pub data Link { rule: Rule, is_backward: Bool }

// A position in a Rulebook's links. A lower one is preferred.
pub type LinkId = Size

// A two-way tie counts as one tie in each direction.
pub data Tie { name: Text, is_backward: Bool }

pub fn Link.tie(self) -> Tie? { Tie { name: try @rule.tie, is_backward: @is_backward } }

pub table Fault    | reason: Str {
  repeated_name    | "has the same name as an earlier rule"
  no_stand_in      | "replaces its item with nothing"
  repeated_item    | "names an item twice"
  two_way_kit      | "is two-way, but only one item can be replaced at a time"
  alone_in_tie     | "is the only rule in its tie"
  mixed_tie        | "is in a tie that has both one-way and two-way rules"
  same_item_in_tie | "replaces the same item as another rule in its tie"
}

pub data BadRule { rule: Text, fault: Fault }

BadRule is Shown {
  fn text(self) -> Text { "the rule \"{@rule}\" {@fault.reason}" }
}

pub type Rulebook {
  internal readonly links: List<Link>,
  by_item: Map<Text, List<LinkId>>,
  by_tie: Map<Tie, List<LinkId>>,
}
  claim every item, ids in @by_item {
    every id in ids { id < @links.size and @links[id].rule.from.item == item }
  }
  claim every tie, ids in @by_tie {
    every id in ids { id < @links.size and @links[id].is_in(tie) }
  }
  claim every id, link in @links {
    every tie: Tie {
      if link.is_in(tie) { @by_tie.get(tie) is some(ids) and ids.has(id) }
    }
  }
  claim every _, ids in @by_tie { have_different_items(@links, ids) }
  // Nothing is ever replaced with nothing.
  claim every link in @links { link.rule.to.size > 0 }

// Rules of equal rank are tried in the order that they're given.
pub fn Rulebook.new(rules: [Rule]) -> Rulebook fails BadRule {
  claim if succeeds { are_links_of(result.links, rules) }
  claim if succeeds {
    every i in 0..rules.size {
      every j in 0..i { rules[i].name != rules[j].name }
    }
  }

  var names = Set<Text>()
  for rule in rules {
    if names.has(rule.name) { fail BadRule { rule: rule.name, fault: :repeated_name } }
    if fault_in(rule) is some(fault) { fail BadRule { rule: rule.name, fault } }
    names.add(rule.name)
  }

  links = ranked_links(rules)
  var by_item = Map<Text, List<LinkId>>(), by_tie = Map<Tie, List<LinkId>>()
  for id, link in links {
    by_item.get_or_insert(link.rule.from.item, []).push(id)
    if link.tie() is some(tie) { by_tie.get_or_insert(tie, []).push(id) }
  }

  for _, members in by_tie { check_tie(links, members) }
  Rulebook { links, by_item, by_tie }
}

internal fn Rulebook.link(self, id: LinkId) -> read Link { @links[id] }

// No chain uses a link twice, so none has more steps than this.
internal fn Rulebook.longest_chain(self) -> Size { @links.size }

// Returns the links that replace an item, best first.
internal fn Rulebook.links_from(self, item: Str) -> [LinkId] {
  from self
  claim every id in result { @replaces(id, item) }

  @by_item.get(item) else []
}

// Returns the links that can replace an item that is itself a stand-in, best first.
internal fn Rulebook.links_after(self, item: Str) -> List<LinkId> {
  claim every id in result { @replaces(id, item) and @may_continue(id) }

  @links_from(item).filter(id => @link(id).rule.can_continue_chain())
}

internal fn Rulebook.links_in(self, tie: Tie) -> [LinkId] {
  from self
  claim every id in result { id < @links.size and @links[id].is_in(tie) }
  claim every id, link in @links {
    if link.is_in(tie) { result.has(id) }
  }

  claim have_different_items(@links, result)

  @by_tie.get(tie) else []
}

fn fault_in(rule: Rule) -> Fault? {
  // Such a rule would report any shortage as covered.
  if rule.to.is_empty() { return :no_stand_in }
  parts = Set.of(rule.to.map(part => part.item))
  if parts.size < rule.to.size or parts.has(rule.from.item) { return :repeated_item }
  if rule.two_way and rule.to.size > 1 { return :two_way_kit }
  none
}

fn ranked_links(rules: [Rule]) -> List<Link> {
  claim are_links_of(result, rules)

  var links = List<Link>()
  ranked = rules.sorted_by(rule => rule.rank)
  for at, rule in ranked {
    invariant are_links_of(links, ranked[..at])

    links.push(Link { rule, is_backward: false })
    if rule.two_way and rule.to is [other] {
      links.push(Link { rule: Rule { ..rule, from: other, to: [rule.from] }, is_backward: true })
    }
  }

  links
}

fn check_tie(links: [Link], members: [LinkId]) {
  claim if succeeds { have_different_items(links, members) }

  var items = Set<Text>()
  for at, id in members {
    invariant have_different_items(links, members[..at])
    invariant every done in members[..at] {
      done < links.size and items.has(links[done].rule.from.item)
    }

    rule = links[id].rule

    // A misspelled tie would otherwise let this rule be applied without its partners.
    if members.size == 1 { fail BadRule { rule: rule.name, fault: :alone_in_tie } }
    if rule.two_way != links[members[0]].rule.two_way {
      fail BadRule { rule: rule.name, fault: :mixed_tie }
    }

    if items.has(rule.from.item) { fail BadRule { rule: rule.name, fault: :same_item_in_tie } }
    items.add(rule.from.item)
  }
}

internal spec fn Rulebook.may_continue(self, id: LinkId) -> Bool {
  id < @links.size and @links[id].rule.chaining is not :final and @links[id].rule.tie is none
}

internal spec fn Rulebook.replaces(self, id: LinkId, item: Str) -> Bool {
  id < @links.size and @links[id].rule.from.item == item
}

pub spec fn Link.is_in(self, tie: Tie) -> Bool {
  @rule.tie == tie.name and @is_backward == tie.is_backward
}

pub spec fn have_different_items(links: [Link], ids: [LinkId]) -> Bool {
  (every id in ids { id < links.size }) and every i in 0..ids.size {
    every j in 0..i { links[ids[i]].rule.from.item != links[ids[j]].rule.from.item }
  }
}

// There's a link for each direction that a rule allows, and for nothing else.
pub spec fn are_links_of(links: [Link], rules: [Rule]) -> Bool {
  (every link in links {
    any rule in rules { link.comes_from(rule) }
  })
    and every rule in rules {
      (any link in links { link.comes_from(rule) and not link.is_backward })
        and if rule.two_way and rule.to.size == 1 {
          any link in links { link.comes_from(rule) and link.is_backward }
        }
    }
}

pub spec fn Link.comes_from(self, rule: Rule) -> Bool {
  if not @is_backward { return @rule == rule }
  rule.two_way and rule.to is [other] and @rule == Rule { ..rule, from: other, to: [rule.from] }
}

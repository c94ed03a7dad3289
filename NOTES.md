# Notes

## Open questions about the spec
- **May a final rule end a chain that another rule began?** "Never chained" is taken strictly: a
  `:final` rule is only used alone. A rule marked `:last` has the looser meaning.
- **What does "completely" mean for a tie?** It's taken to mean every rule of the tie, for the whole
  quantity of every need for their items, even what is in stock. So a tie never converts 3 pairs out
  of 10, and it's left alone if the list doesn't need one of its items.
- **Should a need give up its best stand-in to spare a later need a shortage?** It doesn't. The
  list's order and the ranks decide, so a plan may be short where other choices would fill it.
- **What is a context limit?** It's taken to be tags that a rule requires or forbids, and not a cap
  on how much may be replaced.

## Rules that must always hold
1. A one-way substitution is never used backward.
2. A substitution marked as final is never chained.
3. Replacements tied together are made completely or left alone.
4. The revised list never uses more of anything than is in stock.
5. A substitution is never made in a context that its rule doesn't allow.
6. Everything I need is either covered, at the full ratio and with the whole kit, or reported short.

## Other rules
- A rule that would call for more of a part than an Int holds replaces only as much as fits.
- Each need is rounded up by itself. What a batch could cover beyond one need isn't given to another.
- A chain never comes back to an item that it has already replaced.
- Once a tie has replaced an item, no other tie that includes that item is made.
- Stock that a tie frees goes first to the needs further down the list, and then to earlier ones
  that were left short.
- A tie that failed has another turn, at the next of its needs that's short, once a second tie has
  freed stock that it could use.
- A need that's still short may trade a stand-in for a better one that a tie has freed. What it gives
  up is offered to the whole list. After a second round of such trades, every need keeps the
  stand-ins that it has, so that planning ends.
- Among chains, the ranks decide and not the length. So a long chain through better-ranked rules is
  used before a shorter one through worse.
- The parts of a kit choose their stand-ins in the rule's order, and one doesn't switch to a worse
  stand-in to help another.
- To stay fast, the search limits how often a chained rule may run out again for one need. Where
  many kits or uneven ratios lead into each other, that can leave a need short, or with a worse
  stand-in, that another chain would have filled.
- The search asks a kit's parts for all that's missing, and gives back what it can't use. So where
  the parts compete for the same stock, one may, rarely, be left with a worse stand-in than it
  would have had if only the final quantity had been asked for.

# Notes

## Open questions about the spec
- **May a final rule end a chain that another rule began?** "Never chained" is taken strictly: a
  `:final` rule is only used alone. A rule marked `:last` has the looser meaning.
- **What does "completely" mean for a tie?** It's taken to mean every rule of the tie, for the whole
  quantity of every need for their items, even what is in stock. So a tie never converts 3 pairs out
  of 10, and it's left alone if the list doesn't need one of its items.
- **Should a need give up its best stand-in to spare a later need a shortage?** It doesn't. The
  list's order and the ranks decide, so a plan may be short where other choices would fill it.
- **Must a need be covered whenever the stock could do it?** It isn't always, since with kits
  that's NP-hard. So a need can be short while the leftover would cover it, and the plan doesn't say
  when that may be so. The alternative is to backtrack up to a limit, and mark a shortage as unsure
  once that's reached. There are three ways that it happens:
  - A kit's parts, like a tie's needs, choose in order, and one doesn't switch to a worse stand-in
    to help another. With `a > b + c`, `b > x`, `b > y` and `c > x`, an x and a y don't make an a.
  - Inside a chain, a kit is asked for all that's missing, so its first part can starve the rest.
    With `top > 2 a`, `a > b + c`, `b > d`, `c > d`, `a > e` and `e > f`, two d and an f don't make
    a top. This can also leave a part with a worse stand-in.
  - To stay fast, the search limits how often a chained rule may run out again for one need. Many
    kits or uneven ratios that lead into each other can reach that limit, even with ample stock.
- **Should a short chain beat a long one?** It doesn't: the ranks decide, and then the rules' order.
  Among 2,000 random two-way rules of equal rank, one plan had a chain of 248 steps. Trying the
  shortest first, or limiting the length, would change plans. A limit would also end the stack
  overflow that README.md describes, and a small one would bound the chains that double.
- **Does a tie cover its items where a rule brings them in?** It only covers the list's own needs.
  With `a > x` tied to `b > y`, a kit of a and b never becomes x and y. And a plan that makes the
  tie may still use b, in a kit or as a stand-in, even for x. The alternative is to bar a replaced
  item from the whole plan.
- **Who gets the stock that a tie frees?** It goes first to the needs further down the list, and
  then to earlier ones that were left short. The alternative is to start again from the top.
- **What is a context limit?** It's taken to be tags that a rule requires or forbids, and not a cap
  on how much may be replaced.

## Rules that must always hold
1. A one-way substitution is never used backward.
2. A substitution marked as final is never chained.
3. Replacements tied together are made completely or left alone.
4. The revised list never uses more of anything than is in stock.
5. A substitution is never made in a context that its rule doesn't allow.
6. Everything I need is either covered, at the full ratio and with the whole kit, or reported short.

## Other rules
- A rule that would call for more of a part than an Int holds replaces only as much as fits.
- Each need is rounded up by itself. What a batch could cover beyond one need isn't given to another.
- A chain never comes back to an item that it has already replaced.
- Once a tie has replaced an item, no other tie that includes that item is made.
- A tie that failed has another turn, at the next of its needs that's short, once a second tie has
  freed stock that it could use.
- A need that's still short may trade a stand-in for a better one that a tie has freed. What it gives
  up is offered to the whole list. After a second round of such trades, every need keeps the
  stand-ins that it has, so that planning ends.

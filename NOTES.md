# Notes

## Open questions about the spec
- **How much is "more than any plan could use"?** It's taken to be more than the rules could call
  for if every other item were unlimited. So 999 r isn't plentiful beside a rule such as
  `a > 5000 r + z`, however little z there is.
- **Does "no limit on length" go beyond the stack?** It's taken to mean that no chain is passed over
  for being long. Following one of about 130,000 steps to stock still panics, as README.md says. The
  alternative is to rewrite the search and the writing of lines, and their proofs, without
  recursion.

## Rules that must always hold
1. A one-way substitution is never used backward.
2. A substitution marked as final is never chained.
3. Replacements tied together are made completely or left alone.
4. The revised list never uses more of anything than is in stock.
5. A substitution is never made in a context that its rule doesn't allow.
6. Everything I need is either covered, at the full ratio and with the whole kit, or reported short.
7. I'm never short of something that allowed, untied rules could cover from plentiful items alone,
   whatever scraps of other items there are.
8. Where every item is either plentiful or out of stock, no untied need gets a longer chain than it
   has to.
9. Rules that lead to no stock never cause a panic, however many there are.

## Other rules
The owner has settled these:
- A short need takes what is one step away, then two, and so on. Ranks decide among chains of one
  length, step by step. A kit is as long as the longest chain of its parts, and a tie as the longest
  chain of its needs.
- A final rule is only used alone, and a last one may end a chain.
- A tie replaces the whole of every need for its items. It binds only the list's own needs, so an
  item that it replaced may still be a stand-in or part of a kit.
- Stock that a tie frees goes to later needs first, and then to earlier short ones.
- No need gives up a stand-in for a later one. Where a kit's parts or a tie's needs compete for
  scarce stock, they choose in order, and that may leave a shortage.
- A context is tags.

These are the package's own:
- A rule that would call for more of a part than an Int holds replaces only as much as fits.
- Each need is rounded up by itself. What a batch could cover beyond one need isn't given to
  another.
- A plan's lines for one need are in the order of their rules' ranks, and not of their lengths.
- A chain never comes back to an item that it has already replaced.
- Once a tie has replaced an item, no other tie that includes that item is made.
- A tie that failed has another turn, at the next of its needs that's short, once a second tie has
  freed stock that it could use.
- A need that's still short may trade a stand-in for a better one that a tie has freed. What it
  gives up is offered to the whole list. After a second round of such trades, every need keeps the
  stand-ins that it has, so that planning ends.

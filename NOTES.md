# Notes

## Open questions about the spec
None.

## Rules that must always hold
1. A one-way substitution is never used backward.
2. A substitution marked as final is never chained.
3. Replacements tied together are made completely or left alone.
4. The revised list never uses more of anything than is in stock.
5. A substitution is never made in a context that its rule doesn't allow.
6. Everything I need is either covered, at the full ratio and with the whole kit, or reported short.
7. I'm never short of something that allowed, untied rules could cover from plentiful items alone,
   whatever scraps of other items there are. For a need with a limit, that holds up to the limit.
8. Where every item is either plentiful or out of stock, no untied need gets a longer chain than it
   has to, for as much of it as may be replaced.
9. Rules that lead to no stock never cause a panic, however many there are.
10. A unit is built whole or takes no stock. An order's lots and unbuilt units add up to what was
    ordered, and each lot keeps rules 1 to 9 as a list of its own.
11. All the lots together never use more than is in stock, and the leftover is exactly the rest.
12. What an order builds never depends on the orders after it.
13. Stand-ins never cover more of a need than its limit, in a list or in a lot.
14. Where no need has a limit below its quantity, every answer is as it would be with no limits.
15. A need whose rules are a plain bill, as README.md defines it, gets as much as the stock left at
    its turn can make, up to its limit, however much it asks for and however large the bill.

## Other rules
The owner has settled these:
- A short need takes what is one step away, then two, and so on. Ranks decide among chains of one
  length, step by step. A kit is as long as the longest chain of its parts, and a tie as the longest
  chain of its needs.
- A final rule is only used alone, and a last one may end a chain.
- A tie replaces the whole of every need for its items. It binds only the list's own needs, so an
  item that it replaced may still be a stand-in or part of a kit.
- Stock that a tie frees goes to later needs first, and then to earlier short ones.
- No need gives up a stand-in for a later one. Where a kit's parts or a tie's needs compete for
  scarce stock, they choose in order. Except in a plain bill, that may leave a shortage.
- A context is tags.
- An item is plentiful if there's more than the rules could call for with every other item
  unlimited. So 999 r isn't plentiful beside `a > 5000 r + z`, however little z there is.
- No chain is passed over for being long, but following one is limited by the stack.
- A tie binds within a lot, and never across lots or orders.
- A lot goes on by untied stand-ins, even those that rank below a tie that it doesn't make.
- Orders' shortages never count on the same stock twice, and unbuilt units may show none.
- Rarely, one unit makes a tie as a plain list, and doesn't once the other ties are forbidden. If no
  number of units then fits, the lot is that one unit, as its plain list planned it.
- A limit counts all of one need's chains together, in the needed item's units, and not its own
  item. It doesn't change the order in which needs get their own items.
- In an order, a limit is for one unit. It's multiplied by a lot's units, or by the unbuilt ones,
  and is never a reason for the call to fail.
- A tie is left alone if any of its needs has a limit below its quantity.
- A pattern that names a need's fields may have to allow for the limit.

These are the package's own:
- A rule that would call for more of a part than an Int holds replaces only as much as fits, even in
  a plain bill, since no step could state the quantity.
- In a plain bill, the parts that share an item's stock get it shortest chains first. Where there
  are too many ways to try, they get the rest in the kits' order. The totals are the same.
- A plain bill that would still be short trades all the stand-ins that it may for stock that a tie
  has freed.
- Each need is rounded up by itself. What a batch could cover beyond one need isn't given to
  another.
- A plan's lines for one need are in the order of their rules' ranks, and not of their lengths.
- A chain never comes back to an item that it has already replaced.
- Once a tie has replaced an item, no other tie that includes that item is made.
- A tie that failed has another turn, at the next of its needs that's short, once a second tie has
  freed stock that it could use.
- A need that's still short may trade a stand-in for a better one that a tie has freed. What it
  gives up is offered to the whole list. After a second round of such trades, every need keeps the
  stand-ins that it has, so that planning ends.
- A need that has reached its limit keeps its stand-ins, as a covered one does, though it's short.
- Orders' positions count from 0, as needs' do. If several orders are too large, the error gives the
  first.
- Where several numbers of units fit and one more wouldn't, a lot may be any of them. So two lots in
  a row may have the same ties.
- Each direction of a two-way tie is a tie of its own when a lot is sized. A lot that makes both
  gives the name once.
- A lot's ties are sorted without regard to the case of A to Z, and otherwise by their characters'
  codes.

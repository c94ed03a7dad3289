# Notes

## Open questions about the spec
None.

## Rules that must always hold
1. A one-way substitution is never used backward.
2. A substitution marked as final is never chained.
3. Replacements tied together are made completely or left alone.
4. A revised list, or all of the orders' lots together, never uses more of anything than is in
   stock, and the leftover is exactly the rest.
5. A substitution is never made in a context that its rule doesn't allow.
6. Every need is either covered, at the full ratio and with the whole kit, or reported short.
7. A need is never short of what allowed, untied rules could cover from plentiful items alone, up to
   its limit, whatever scraps of other items there are. An item is plentiful if there's more than
   the rules could call for with every other item unlimited. So 999 r isn't plentiful beside
   `a > 5000 r + z`, however little z there is.
8. Where every item is either plentiful or out of stock, no untied need gets a longer chain than it
   has to, for as much of it as may be replaced.
9. Rules that lead to no stock never cause a panic, however many there are.
10. A unit is built whole or takes no stock. An order's lots and unbuilt units add up to what was
    ordered, and each lot keeps rules 1 to 9 as a list of its own.
11. What an order builds never depends on the orders after it.
12. Stand-ins never cover more of a need than its limit, in a list or in a lot. A limit of the
    need's quantity or more changes no answer.
13. A need whose rules are a plain bill, as README.md defines and bounds it, gets as much as the
    stock left at its turn can make, up to its limit, however much it asks for and however large the
    bill.

## Other rules
Plans:
- Each need is rounded up by itself. What a batch could cover beyond one need isn't given to
  another.
- A plan's lines for one need are in the order of their rules' ranks, and not of their lengths.
- In a plain bill, the parts that share an item's stock get it shortest chains first. Where there
  are too many ways to try, they get the rest in the kits' order. The totals are the same.
- The positions of needs and orders count from 0.

Ties:
- Once a tie has replaced an item, no other tie that includes that item is made.
- A tie that failed has another turn, at the next of its needs that's short, once a second tie has
  freed stock that it could use.
- A need that's still short and under its limit may trade stand-ins for better ones that a tie has
  freed, and a plain bill that would stay short trades all that it may. Any other need keeps its
  stand-ins. What's given up is offered to the whole list. After a second round of such trades,
  every need keeps the stand-ins that it has, so that planning ends.

Lots:
- Where several numbers of units fit and one more wouldn't, a lot may be any of them. So two lots in
  a row may have the same ties.
- Rarely, one unit makes a tie as a plain list, and doesn't once the other ties are forbidden. If no
  number of units then fits, the lot is that one unit, as its plain list planned it.
- Each direction of a two-way tie is a tie of its own when a lot is sized. A lot that makes both
  gives the name once.
- A lot's ties are sorted without regard to the case of A to Z, and otherwise by their characters'
  codes.

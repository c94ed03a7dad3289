# Reviews

## 2027-01-08, after limits were added

`a > b` means that one b stands in for one a. All of this was run through a caller that imports the
package, built by `stet build`.

**What I tried.** About 860,000 random lists and 75,000 random workshops, with up to 40 items, kits,
ties, limits and scraps, and 50,000 layered webs of up to 120 items. None panicked, and no list was
short of what plentiful stock could cover. Nearly 1.7 million small problems were run against the
tests' plain planner. They differed only with kits (960 times), or with ties and uneven ratios (5
times). I also tried resistors in series, families of pack sizes, orders with quantities near the
largest Int, five of the ticket's cases, and the gaps below.

### Bug: one short need takes minutes in a family of pack sizes

There are 80 sizes of one product, and any two can be exchanged in whole packs of equal content, as
in 3 p2 for 2 p3. The stock is one p20, and the list is one need for 10 p3.

```stet
import local/standin { Amount, Need, Quantity, Rule, Rulebook }

fn main() {
  var rules = List<Rule>()
  for x in 1..=80 {
    for y in x + 1..=80 {
      (from, to) = (Amount("p{x}", y / x.gcd(y)), Amount("p{y}", x / x.gcd(y)))
      rules.push(Rule { name: "{x}-{y}", from, to: [to], two_way: true, in_batches: true })
    }
  }

  stock: Map<Text, Quantity> = Map.of_pairs([("p20", 1)])
  plan = standin.plan(Rulebook(rules), [Need("p3", 10)], [], stock)
  for line in plan.lines { Console.print("{line}") }
  for short in plan.shortages { Console.print("short of {short.quantity} {short.item}") }
}
```

- **Right:** `1 p20 for 18 p1 [1-20] for 6 p3 [1-3]` and `short of 4 p3`, within a second or two. The
  only chain has two steps and takes all the stock. A need for 6 p3, or for 10 with a limit of 6,
  gets that same line in 4 ms. README.md gives 2 seconds for 500 needs among 3,000 looping rules,
  and these are 3,160. None of its slow cases has this shape.
- **Seen:** that answer, after **114 seconds**. It takes 0.6 seconds with 30 sizes, 3 with 40 and 25
  with 60. With 100, I stopped it after 130.
- Other needs do the same, such as 100 p5 from 18 p17, or 100 p27 from 2 p20. With 40 sizes, an order
  for 1,000 units of one p3, from one p20, takes 20 seconds.
- Without `in_batches` those lists take milliseconds, but 100 p77 from 10 p5 takes 10 seconds.

### Gaps for the owner to decide

These aren't counted as bugs. The ticket, README.md or NOTES.md allows each, but it could hurt a user.

1. **Buying an order's shortages may not complete it, where needs have limits.** README.md calls them
   a buying list. With `a > x`, 40 a and 99 x, an order for 10 units of two needs, each 4 a with a
   limit of 2, builds 6 and is short 16 a. With those 16 it builds 9. Yet the first 40 a were enough
   for all 10. Own items go out in the list's order, and listing limited needs first can't help when
   both are limited. Likewise, an earlier order with no limit takes what was bought for a later one.
2. **Any limit below a need's quantity blocks a tie.** With `a > x` tied to `b > y`, and 11 b, 99 x and
   99 y in stock, needs for 10 a and 10 b get none of their a if another need is for 1 b with a limit
   of 0. This is NOTES.md's first open question.
3. **Not every old program compiles,** though the ticket asks for that.
   `Need { item, quantity, context } = need` is now an error. This is NOTES.md's second question.
4. **A need can be short beside stock that would cover it, and the plan doesn't say so.**
   - With `a > b + c`, `b > x`, `b > y` and `c > x`, 1,000 x and 1,000 y make only 500 of 1,000 a, and
     every y is left. README.md's two small examples with kits also behave as it says.
   - It happens with no kit too, which README.md doesn't mention. With `a > 2 b`, `b > 2 z`, `b > c` and
     `2 c > z`, one a is covered from 1 z or from 3, but is short with 2 z, since the shorter chain
     takes both. An order for that a, followed by one for a z, is then unbuilt with no shortage,
     though no ties or needs compete.
5. **An order can have a lot for every unit.** README.md names one cause, in ties. Another is a chain
   whose middle would pass the largest Int. With `a > 2^62 b` and `2^62 b > z`, 100,000 units come as
   100,000 lots, in 3 seconds. Both causes need very odd rules.

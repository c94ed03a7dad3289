# Reviews

## 2027-01-08, after limits were added

`a > b` means that one b stands in for one a. All of this was run through a caller that imports the
package, built by `stet build`.

**What I tried.** About 860,000 random lists and 75,000 random workshops, with up to 40 items, kits,
ties, limits and scraps, and 50,000 layered webs of up to 120 items. None panicked, and no list was
short of what plentiful stock could cover. Nearly 1.7 million small problems were run against the
tests' plain planner. They differed only with kits (960 times), or with ties and uneven ratios (5
times). I also tried resistors in series, families of pack sizes, orders with quantities near the
largest Int, five of the ticket's cases, and the gaps below.

### Bug: one short need takes minutes in a family of pack sizes

There are 80 sizes of one product, and any two can be exchanged in whole packs of equal content, as
in 3 p2 for 2 p3. The stock is one p20, and the list is one need for 10 p3.

```stet
import local/standin { Amount, Need, Quantity, Rule, Rulebook }

fn main() {
  var rules = List<Rule>()
  for x in 1..=80 {
    for y in x + 1..=80 {
      (from, to) = (Amount("p{x}", y / x.gcd(y)), Amount("p{y}", x / x.gcd(y)))
      rules.push(Rule { name: "{x}-{y}", from, to: [to], two_way: true, in_batches: true })
    }
  }

  stock: Map<Text, Quantity> = Map.of_pairs([("p20", 1)])
  plan = standin.plan(Rulebook(rules), [Need("p3", 10)], [], stock)
  for line in plan.lines { Console.print("{line}") }
  for short in plan.shortages { Console.print("short of {short.quantity} {short.item}") }
}
```

- **Right:** `1 p20 for 18 p1 [1-20] for 6 p3 [1-3]` and `short of 4 p3`, within a second or two. The
  only chain has two steps and takes all the stock. A need for 6 p3, or for 10 with a limit of 6,
  gets that same line in 4 ms. README.md gives 2 seconds for 500 needs among 3,000 looping rules,
  and these are 3,160. None of its slow cases has this shape.
- **Seen:** that answer, after **114 seconds**. It takes 0.6 seconds with 30 sizes, 3 with 40 and 25
  with 60. With 100, I stopped it after 130.
- Other needs do the same, such as 100 p5 from 18 p17, or 100 p27 from 2 p20. With 40 sizes, an order
  for 1,000 units of one p3, from one p20, takes 20 seconds.
- Without `in_batches` those lists take milliseconds, but 100 p77 from 10 p5 takes 10 seconds.

### Gaps for the owner to decide

These aren't counted as bugs. The ticket, README.md or NOTES.md allows each, but it could hurt a user.

1. **Buying an order's shortages may not complete it, where needs have limits.** README.md calls them
   a buying list. With `a > x`, 40 a and 99 x, an order for 10 units of two needs, each 4 a with a
   limit of 2, builds 6 and is short 16 a. With those 16 it builds 9. Yet the first 40 a were enough
   for all 10. Own items go out in the list's order, and listing limited needs first can't help when
   both are limited. Likewise, an earlier order with no limit takes what was bought for a later one.
2. **Any limit below a need's quantity blocks a tie.** With `a > x` tied to `b > y`, and 11 b, 99 x and
   99 y in stock, needs for 10 a and 10 b get none of their a if another need is for 1 b with a limit
   of 0. This is NOTES.md's first open question.
3. **Not every old program compiles,** though the ticket asks for that.
   `Need { item, quantity, context } = need` is now an error. This is NOTES.md's second question.
4. **A need can be short beside stock that would cover it, and the plan doesn't say so.**
   - With `a > b + c`, `b > x`, `b > y` and `c > x`, 1,000 x and 1,000 y make only 500 of 1,000 a, and
     every y is left. README.md's two small examples with kits also behave as it says.
   - It happens with no kit too, which README.md doesn't mention. With `a > 2 b`, `b > 2 z`, `b > c` and
     `2 c > z`, one a is covered from 1 z or from 3, but is short with 2 z, since the shorter chain
     takes both. An order for that a, followed by one for a z, is then unbuilt with no shortage,
     though no ties or needs compete.
5. **An order can have a lot for every unit.** README.md names one cause, in ties. Another is a chain
   whose middle would pass the largest Int. With `a > 2^62 b` and `2^62 b > z`, 100,000 units come as
   100,000 lots, in 3 seconds. Both causes need very odd rules.

## 2027-01-08, a second look

This was also run through a caller that imports the package, built by `stet build`. The code hasn't
changed, so I didn't try the bug and the gaps above again.

**What I tried.** The first review compared small problems with the plain planner, so I used inputs
whose answers are known by arithmetic: about a million bills of materials with one rule for each
item, and thousands more with spare parts. In 316,000 random lists, dead rules, forbidden rules
and the stock's order changed nothing, and a limit without ties acted as a smaller need. In 327,000
random workshops, each lot named the right ties, and each order's shortages were those of its plan
on paper. Nothing panicked. I also tried ties over long chains, kits of 20,000 parts, bad rulebooks,
empty and non-ASCII names, extreme ranks, and README.md's three programs.

### Bug 1: a need for 50 gets 1, where a need for 49 gets 25

There are four rules, one for each item, and no ties, limits or rounding. The stock is 400 c and
50 x.

```stet
import local/standin { Amount, Need, Quantity, Rule, Rulebook }

fn main() {
  book = Rulebook([
    Rule { name: "top", from: Amount("top"), to: [Amount("a"), Amount("c", 8)] },
    Rule { name: "a", from: Amount("a"), to: [Amount("c", 8), Amount("b", 2)] },
    Rule { name: "b", from: Amount("b"), to: [Amount("x")] },
    Rule { name: "c", from: Amount("c"), to: [Amount("x", 6)] },
  ])

  stock: Map<Text, Quantity> = Map.of_pairs([("c", 400), ("x", 50)])
  for quantity in [49, 50] {
    plan = standin.plan(book, [Need("top", quantity)], [], stock)
    for line in plan.lines { Console.print("{line}") }
    for short in plan.shortages { Console.print("short of {short.quantity} {short.item}") }
    for item, left in plan.leftover { Console.print("{left} {item} left") }
  }
}
```

- **Right:** 25 top are covered, and the need for 50 is short 25. One top takes 16 c and 2 x, so the
  stock is just enough for 25. A need for 49 gets those 25, and so does an order for 50 units.
- **Seen:** the need for 50 gets **1 top and is short 49**, with 384 c and 48 x left over. A second
  plan makes 24 top from that leftover, by the same chains. Needs for 60, 100 and 10,000 also get 1.
- README.md warns that a kit can starve its own parts, but its examples depend on a choice between
  two rules for one item. It also says, as tested, that with chains of kits the plain planner finds
  nothing in what a short need left.
- It's rare, and I tuned these numbers to show it. Among random bills of 3 to 8 levels, at most
  about 1 in 600 got less than its stock could make, usually by a few units. With the rules
  `top > a + 4 c`, `a > c + b + x`, `b > 4 x` and `c > x`, 50 c and 60 x, a need for 50 top gets 10,
  and leaves enough for an 11th.

### Bug 2: a tie turns 25 ms into over a minute, where old revisions are in stock

A part has 100 revisions, each replaced by the next, with 10 of each in stock. The list has 1,000
needs for one a, and one for a b. `a > p1` is tied to `b > y`.

```stet
import local/standin { Amount, Need, Quantity, Rule, Rulebook }

fn main() {
  var rules: List<Rule> = [
    Rule { name: "a", from: Amount("a"), to: [Amount("p1")], tie: "pair" },
    Rule { name: "b", from: Amount("b"), to: [Amount("y")], tie: "pair" },
  ]
  var stock: Map<Text, Quantity> = Map.of_pairs([("y", 999)])
  for i in 1..=100 {
    stock["p{i}"] = 10
    if i < 100 { rules.push(Rule { name: "{i}", from: Amount("p{i}"), to: [Amount("p{i + 1}")] }) }
  }

  needs = List.filled(1_000, Need("a", 1)) + [Need("b", 1)]
  plan = standin.plan(Rulebook(rules), needs, [], stock)
  Console.print("{plan.lines.size} lines, {plan.shortages.size} shortages")
}
```

- **Right:** 1,001 lines and no shortage, within a second or two. Without the tie, the very same
  lines take 25 ms.
- **Seen:** those lines, after **66 seconds**. The same list takes 1 second with 25 revisions of 40
  each, and 7 with 50 of 20 each.
- One need is enough if the chain is long. README.md gives 1 second for a chain of 1,000 steps with
  stock at every one. With one of each in stock and one need for 1,000 a, that took 0.5 seconds
  without the tie, and **159 seconds** with it.
- README.md puts the time that ties take down to searching again after one is made, and to ties that
  wait for each other. Here there's one tie, and nothing is short once it's made.

### Gap for the owner to decide

**An ordinary bill of materials can be short although the stock covers all of it.** README.md allows
this where "many kits or uneven ratios lead into each other", so I don't count it as a bug. But it
speaks of scraps, and it happens often with one rule for each item, no loops and no rounding. I made
300 random bills of six levels, with 57 to 241 rules, and spread some raw parts' stock over a row of
up to three spares. Each need could be covered in full, yet 101 were short, and 42 of those got
nothing. With a fifth more of all the stock, 19 were still short. With twice the stock, none was.

In this smaller one, a need for 1 top is short, and an order for 1 is unbuilt. Yet top is only 4 a,
and a need for 4 a is covered from the same stock.

```text
top > 4 a    a > 4 b + 4 c    b > 4 d + 2 e + f + g    c > h + 2 d    d > 4 i + j + 4 k
e > m + n + o + p + q    f > j    g > k    h > l + k    i > x    j > 4 y    k > 4 v + w
l > t    m > r    n > z    o > v    p > u    q > s    r > D    v > F    x > E    y > A
A > B    B > C    F > G

Stock: 8 b, 2 e, 24 j, 4 l, 6 r, 14 s, 12 t, 14 u, 433 v, 280 w, 153 x, 54 y, 14 z,
       9 A, 40 B, 89 C, 8 D, 103 E, 216 F, 485 G
```

# What Can Stand In

This Stet package chooses replacements for parts, ingredients or resources that you don't have. You
give it ranked substitution rules, a list of needs, a context and the stock on hand. It returns a
revised list that shows how each stand-in was reached, and it tells you what is still short. It can
also [limit how much of a need is replaced](#limiting-a-needs-stand-ins), and fill
[orders](#orders) in whole units.

It follows your priorities, and doesn't look for the best possible use of scarce stock. Read
[the limits that affect an answer](#limits-that-affect-an-answer) before you rely on a shortage.

## Making a plan

Add the package to your program with `stet add PATH/TO/THIS/FOLDER local/standin`. Then put your
rules in a `Rulebook`, and call `plan`. In this example, a baker is low on butter and eggs, and has
no buttermilk.

```stet
import local/standin { Amount, Need, Quantity, Rule, Rulebook }

fn main() {
  book = Rulebook([
    Rule { name: "oil", from: Amount("butter", 5), to: [Amount("oil", 4)], unless: ["pastry"] },
    Rule { name: "sour", from: Amount("buttermilk", 16), to: [Amount("milk", 15), Amount("lemon")] },
    Rule { name: "acid", from: Amount("lemon"), to: [Amount("vinegar")], only_if: ["cake"] },
  ])

  needs = [Need("butter", 150), Need("buttermilk", 240), Need("egg", 3)]
  stock: Map<Text, Quantity> =
    Map.of_pairs([("butter", 50), ("oil", 500), ("milk", 900), ("vinegar", 99), ("egg", 2)])

  plan = standin.plan(book, needs, ["cake"], stock)
  for line in plan.lines { Console.print("{line}") }
  for short in plan.shortages { Console.print("short of {short.quantity} {short.item}") }
}
```

Save that as src/main.stet, and `stet run src/main.stet` prints:

```text
50 butter
80 oil for 100 butter [oil]
225 milk for 240 buttermilk [sour]
15 vinegar for 15 lemon [acid] for 240 buttermilk [sour]
2 egg
short of 1 egg
```

Each line is something to take from stock, followed by what it stands in for and the rule's name.
The buttermilk is replaced by a *kit*, which is several parts that are used together. There's no
lemon for that kit, so vinegar stands in for it in turn, which makes a *chain* of two steps.

[demo/main.stet](demo/main.stet) also has ranks, a final rule and a *tie*, which is a set of
replacements that are made together or not at all. To try it, run `stet run demo/main.stet`.

## Rules

Quantities are whole numbers, so choose a small enough unit for each item, such as grams. Items and
tags are compared exactly as they're spelled. A context is a list of tags, such as "cake", that say
what the items are for. A `Rule` has these fields:

| Field | Meaning | Default |
|-|-|-|
| `name` | Identifies the rule in chains and errors. | |
| `from`, `to` | All of `to`, together, can stand in for `from`. Their quantities give the ratio. | |
| `rank` | Lower ranks are tried first, and equal ones in the order given. | 0 |
| `in_batches` | Uses only whole multiples of `to`. Otherwise each part is scaled and rounded up. | false |
| `two_way` | Also lets `from` stand in for `to`, which has to be a single item. | false |
| `chaining` | A `:final` rule is only used alone. A `:last` one may also end a chain. | `:allowed` |
| `only_if`, `unless` | The context must have all the tags of the first, and none of the second. | `[]` |
| `tie` | Rules that name the same tie are applied as a set. | none |

`Rulebook(rules)` fails with a `BadRule` if a rule makes no sense, such as one that's alone in its
tie. One rulebook serves any number of plans.

## Plans

`plan(book, needs, context, stock)` returns:
- `lines`, which are the revised list. Each has an `item`, a `quantity`, the position of the `need` that it
  serves, and a `chain` of steps from the needed item, each with `rule`, `from`, `to` and
  `is_backward`.
- `shortages`, with the `need`, `item` and `quantity` that nothing covers.
- `leftover`, the stock that remains.

A need can add tags of its own to the context, as in `Need("butter", 90, ["pastry"])`.

The package chooses stand-ins like this:
1. Every need takes its own item from stock, before anything is used as a stand-in.
2. In the list's order, each need that's still short takes what is one step away, then what is two
   steps away, and so on, until it's covered or has reached its limit. One need may mix several
   chains, of any lengths. A chain never comes back to an item that it has already replaced.
3. Among chains of one length, the first step's rank and place among the rules decide, then the
   second step's, and so on.
4. A kit is as long as the longest chain of its parts. Each part takes its own stock, and then its
   shortest chains.
5. A tie is as long as the longest chain of its needs, and has its turn at that length, when one of
   its rules comes up. It replaces the whole of every need for its items, even what is in stock. If
   it can't, or one of its items isn't on the list, it's left alone.

You're never short of something that allowed, untied rules could cover from plentiful items alone,
whatever scraps of other items there are. An item is plentiful if there's more of it than the rules
could call for. Where every item is plentiful or out of stock, no untied need gets a longer chain
than it has to. For a need with a limit, both hold for as much as may be replaced.

## Bills of materials

**A need whose rules are a plain bill gets as much as the stock left at its turn can make,** up to
its limit, however much it asks for and however large the bill. Take the rules that are allowed for
the need and that it can reach. They're a plain bill if:
- no item has more than one of them;
- each replaces a single unit of its item, by any quantities of any parts;
- each is untied and may be chained, with the default `chaining`;
- none leads back to an item that it came from, as a two-way rule does.

Parts may be shared, there may be stock at any level, and other rules in the rulebook make no
difference. Needs still get their own items first, and then take their turns in the list's order.
As with any rules, [the Int and the stack](#very-large-quantities-and-very-long-chains) still bound
a plain bill.

## Limiting a need's stand-ins

A need's `limit` is the most of it that stand-ins may cover, as a whole number of the needed item.
Here oil may replace half of the butter, and nothing may replace an egg.

```stet
import local/standin { Amount, Need, Quantity, Rule, Rulebook }

fn main() {
  book = Rulebook([
    Rule { name: "oil", from: Amount("butter", 5), to: [Amount("oil", 4)] },
    Rule { name: "flax", from: Amount("egg"), to: [Amount("flax")] },
  ])

  needs = [Need("butter", 200, limit: 100), Need("egg", 3, limit: 0)]
  stock: Map<Text, Quantity> = Map.of_pairs([("butter", 50), ("oil", 500), ("egg", 1), ("flax", 9)])

  plan = standin.plan(book, needs, [], stock)
  for line in plan.lines { Console.print("{line}") }
  for short in plan.shortages { Console.print("short of {short.quantity} {short.item}") }
}
```

```text
50 butter
80 oil for 100 butter [oil]
1 egg
short of 50 butter
short of 2 egg
```

- The need's own item doesn't count toward the limit, and all of its chains count together. What's
  still missing is an ordinary shortage, and the stock that it didn't take is there for later needs.
- A limit of the need's quantity or more changes nothing.
- A tie replaces the whole of every need for its items. So it's left alone if any of those has a
  limit below its quantity.

**List limited needs first.** A limit belongs to one need, and own items still go out in the list's
order. So an earlier need for the same item may take the stock that a limited one can't do without,
even though it could have used a stand-in.

## Orders

`plan_orders(book, orders, context, stock)` builds whole units. An `Order` has a number of `units`,
the `needs` of one unit, and optionally a `context` of tags for its needs alone, as in
`Order(2, needs, ["e-bike"])`.

```stet
import local/standin { Amount, Need, Order, Quantity, Rule, Rulebook }

fn main() {
  book = Rulebook([
    Rule { name: "shift", from: Amount("shifter10"), to: [Amount("shifter11")], tie: "11-speed" },
    Rule { name: "gears", from: Amount("cassette10"), to: [Amount("cassette11")], tie: "11-speed" },
  ])

  orders = [Order(10, [Need("shifter10", 1), Need("cassette10", 1)])]
  stock: Map<Text, Quantity> =
    Map.of_pairs([("shifter10", 7), ("cassette10", 10), ("shifter11", 2), ("cassette11", 2)])

  for outcome in standin.plan_orders(book, orders, [], stock).outcomes {
    for lot in outcome.lots {
      Console.print("build {lot.units}, with the ties [{lot.ties.join(", ")}]")
      for line in lot.lines { Console.print("  {line}") }
    }

    Console.print("{outcome.unbuilt} unbuilt")
    for short in outcome.shortages { Console.print("  short of {short.quantity} {short.item}") }
  }
}
```

```text
build 7, with the ties []
  7 shifter10
  7 cassette10
build 2, with the ties [11-speed]
  2 shifter11 for 2 shifter10 [shift]
  2 cassette11 for 2 cassette10 [gears]
1 unbuilt
  short of 1 shifter10
```

It returns the `leftover` stock, and `outcomes`, one for each order, with:
- `lots`, in turn. Each has its `units`, the names of its `ties` in alphabetical order, and `lines`.
- `unbuilt`, the number of units that are in no lot, and their `shortages`.

A line's or a shortage's `need` is a position within its order. If an order's units times one of its
quantities is more than an Int holds, the call fails with an `OrderTooLarge`, whose `order` is that
order's position.

Orders are filled in the order given, each from what the earlier ones leave. So an earlier order may
take, as a stand-in, what a later one lists. Each is built in lots:
1. One unit is planned as a plain list. If it's short, the order's remaining units are unbuilt.
   Otherwise the ties that it makes are the next lot's.
2. A number of units fits if, as one plain list with no other tie allowed, they make all those ties
   and nothing is short. That plan is the lot's, so rounding happens once for the lot.
3. The lot is all the remaining units if they fit, or else a number that fits where one more
   wouldn't. So it goes on by untied stand-ins, even those that rank below another tie.

A tie binds within a lot, and never across lots or orders. An order of no units has no lots, and any
other that needs nothing is one lot with no lines.

A need's limit is for one unit. A lot's limit is that times its units, and so is the limit for the
unbuilt units below. No limit, however large, makes the call fail.

The shortages say what the unbuilt units lack, and count on nothing twice. After every order has had
its turn, each order's unbuilt units are planned on paper as one plain list. That uses the leftover,
less what earlier orders' unbuilt units took on paper, and doesn't change `leftover`. They're a
guide to what to buy, but [not an exact one](#an-orders-shortages-arent-an-exact-buying-list).

## Limits that affect an answer

In these examples, `a > b + 2 c` is a rule that lets one b and two c together stand in for one a.

### A shortage doesn't always mean that the stock is too small

No need gives up a stand-in for a later one, so list the important needs first. Stock that a tie
frees goes to later needs first, and then to earlier short ones.

Unless its rules are a [plain bill](#bills-of-materials), a need can also be short beside enough
stock when it's the only need on the list:
- A kit's parts, like a tie's needs, choose in order. With `a > b + c`, `b > x`, `b > y` and
  `c > x`, one x and one y don't make an a, since b takes the x.
- Inside a chain, a kit is asked for all that's missing, so its first part can starve the rest. With
  `top > 2 a`, `a > b + c`, `b > d`, `c > d`, `a > e` and `e > f`, two d and an f don't make a top.
- It can happen with no kit at all, and more stock can then cover less. With `a > 2 b`, `b > 2 z`,
  `b > c` and `2 c > z`, one a is covered from one z or from three. From two z it's short, since the
  shorter chain spends both on the first b.
- Where many kits or uneven ratios lead into each other, there can be too many ways to combine the
  scarce stock. The search then stops looking for the smallest stocks, for that need. So the need
  may get a longer chain, or be short of what they could have covered, even all of it. The plan
  doesn't say when that happens.

### An order's shortages aren't an exact buying list

- **Unbuilt units may show no shortage,** since the plan on paper has other quantities and other
  stock, and may choose differently. Because more stock can cover less, that can happen even where
  no ties or needs compete. So go by `unbuilt` to see whether an order is complete.
- **Where needs have limits, buying an order's shortages may not complete it,** since earlier needs
  take their own items first. Say that x can replace a, there's plenty of x, and a unit has two
  needs, each for 4 a with a limit of 2. From 40 a, an order for 10 units builds 6 and is short 16
  a. From 56 a, it builds only 9.

### The rules can't say everything

- A tie binds only the list's own needs. Its rules may start a chain but never continue one, and an
  item that it replaced may still be a stand-in or part of a kit. It never replaces part of a need.
- A context is only tags, so it can't cap how much is replaced. A need's `limit` does that, but for
  all of its rules together.

### An order can have a lot for every unit

This takes unusual rules, and there are two known ways:
- One unit makes a tie that several wouldn't, and the stock that causes this is always freed again
  by another tie.
- The middle of a chain would pass the largest Int for two units. With `a > N b` and `N b > z`,
  where N is 2^62, an order for 3 units that each need an a is built as three lots of one.

### Very large quantities and very long chains

- A rule that would call for more of a part than an Int holds replaces only as much as fits, since
  no step could state the quantity.
- No chain is passed over for being long, but following one is recursive. With a program's default
  stack, it panics at about 130,000 steps, and `stet build --stack` gives it more. That only happens
  where there's stock that far away, and a need is still short after every shorter chain, or for a
  tie, after every chain of half the length. Rules that lead to no stock are never followed.

## How long it takes

The time depends mostly on how many rules a short need can reach before it finds stock. These times
are for a program that was built with `stet build`.

| Input | Time |
|-|-|
| 50,000 needs, with 270,000 rules in families of ten items | under 0.5 s |
| A plain bill of 12,000 rules, with tight stock | up to 0.5 s |
| One short need among 80 pack sizes that can all be exchanged | milliseconds, and 1 s at worst |
| 500 needs, with 3,000 random rules and kits that loop into each other | up to 2 s |
| 1,000 orders for 100 units of 20 needs, with 50,000 items in stock | 0.1 to 2 s |

A lot costs two plain plans if all the remaining units fit, and otherwise one more for each halving
of their number. That's about 9 plans for 100 units, and 32 for a billion.

Some unusual rules cost much more, so don't plan with rules from someone you don't trust:
- The time grows with the square of the number of stand-ins that one need uses, and of ties that
  each wait for stock from the next. 2,000 such ties took 5 seconds.
- Each length at which a need finds some stock takes a search of its own. A chain of 1,000 steps
  with stock at every one took under half a second, but 2,000 steps with a useless scrap beside each
  took up to 20 seconds.
- A tie's needs only share a search if they have the same item and tags. Over a chain of 100 steps
  with stock at every one, 1,000 tied needs took 0.1 seconds if they were alike, and 4 if not.
- Where two parts of a kit lead to the same next kit, the chains double at each level, for as long
  as the stock lasts. 22 such levels took 17 seconds. A plain bill only pays that for the units that
  it gets.

## What's proved

The compiler proves that these hold in every plan that's returned, for any rules, needs, context and
stock:
- A one-way substitution is never used backward.
- A `:final` substitution is never chained, and nothing follows a `:last` one.
- Replacements tied together are made completely or left alone. If one is made, every need for any
  of the tie's items is wholly replaced through the tie's rule. That binds only the list's own
  needs, so a replaced item may still be used as a stand-in.
- The revised list never uses more of anything than is in stock, and `leftover` is exactly the rest.
- Each chain leads from the needed item to the line's item. Each step is one of your rules, is
  allowed in that need's context, and states the quantity that the rule's ratio calls for.
- Whatever a need's lines don't cover is reported as its shortage, and no more than that.
- Wherever a kit is used, every part of it is there in full, as itself or as its own stand-ins.
- Each need gets as much of its own item as the earlier needs for that item leave, unless a tie
  replaces it.
- Stand-ins never cover more of a need than its limit, though they're still rounded up to whole
  numbers or batches. A need with a limit of 0 gets only the item that it names.

It also proves these, for any orders:
- An order's lots and unbuilt units add up to what was ordered.
- Each lot covers all that its units need, from the stock that the earlier lots leave.
- Each lot keeps the rules above, as one list. So a limit holds for the lot as a whole, multiplied
  by its units.
- All the lots together never use more than is in stock, and `leftover` is exactly the rest. So
  unbuilt units take nothing.
- The call fails just when an order's units times one of its quantities is more than an Int holds,
  and names the first such order.

The proofs stop there. They don't say which stand-in is chosen, or that one is found or a unit is
built at all, even in a plain bill. So they don't show that the stock can't cover a shortage. Nor do
they cover an order's shortages, the names in a lot's `ties`, how a line prints, or whether and how
soon a call returns.

## What's only tested

Tests check the following, on examples and on random problems, but nothing proves them:
- **The order of preference,** including when a tie has its turn. It has examples, and 140,000 small
  random problems are compared with a slow, plain planner. The plans are the same in all but five,
  where a kit's parts compete for stock. That's rare in those problems. In a trial on long chains of
  kits with scarce stock, about 1 plan in 650 differed.
- **That plentiful stock is never missed, and is reached by the shortest chain.** Random webs of 100
  items and 300 rules are judged by what their plentiful items could cover, with and without scraps
  and limits.
- **That a need takes all that its limit allows,** and that a limit of its quantity or more changes
  nothing. 15,000 more random problems, with limits, have the same plans as the plain planner's.
- **That a plain bill gets all that the stock can make.** Thousands of random bills, of up to seven
  levels and three spares, are compared with a model that makes one unit at a time. That includes
  limits, orders and stock that a tie frees.
- **That a stand-in isn't overlooked.** On random problems, some with quantities up to the largest
  Int, no need is short and under its limit while an untied rule's whole kit for it is left over.
  With one-for-one rules and no limits, the same is tested for chains. With chains of kits and no
  limits, the plain planner finds nothing in what a short need left, on 20,000 problems.
- **Each lot's size and `ties`, and the orders' shortages.** They have examples, and the lots of
  16,000 small random workshops, half with limits, are checked against the plain planner.
- **That what an order builds never depends on the orders after it.**
- **That a chain never comes back to an item,** and that lines are in the order of the needs.
- **That `Rulebook` accepts rules that make sense,** and names the right fault in the others.
- **That planning finishes, without a panic.** That includes a chain of 100,000 steps, dead ends of
  400,000, 60 layers of kits with scarce parts, long rows of revisions and families of pack sizes.

Some indexes, sums and ranges are checked at run time, such as that no stock falls below zero when a
failed tie is undone. The proofs rely on those checks, so a bug there would panic, and not return a
wrong plan.

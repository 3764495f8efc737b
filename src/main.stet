// coupon STORE BASKET CODE
//
// A small driver for the library. It's the only module that reads or prints anything.
import cli
import io
import json { Json }
import system
import time { Date }
import ./basket { Item }
import ./catalog { Count, Price }
import ./coupon
import ./promotion { Shopper }
import ./report
import ./search { Few, Limits }
import ./store { Store }

// Says whether a code works with a basket, why not, and what small addition would make it work.
data Options {
  store: cli.File,  // the categories, catalog and promotions, in JSON
  basket: cli.FileOrDash,  // the date, the shopper's previous orders and the items, in JSON
  code: Text,  // the code that the shopper typed
  max_units: Few = search.default_units,  // the most units in one suggestion
  max_cost: Price?,  // the most that a suggestion may cost (default: it may double what you pay)
  max_suggestions: Few = search.default_suggestions,  // the most suggestions to list
  max_steps: Count = search.default_steps,  // how long to search
}

Options is cli.Cli {
  store as "STORE", basket as "BASKET", code as "CODE", max_cost as "--max-cost AMOUNT"
}

// `previous_orders` has no default, so that leaving it out can't make anyone a new customer.
data BasketFile is Json { date: Date, previous_orders: Count, items: List<Item> }

data BadInput { message: Text }
data Answer { text: Text, is_accepted: Bool }

fn read_store(path: Path) -> Store {
  Store.from_json(io.read(path)) catch e { fail BadInput { message: "in the store: {e}" } }
}

fn read_basket(path: Path?) -> BasketFile {
  json.decode_strict<BasketFile>(io.reader_or_stdin(path).read_all()) catch e {
    fail BadInput { message: "in the basket: {e}" }
  }
}

fn run(options: Options) -> Answer {
  shop = read_store(options.store.path())
  file = read_basket(options.basket.path())
  shopper = Shopper { previous_orders: file.previous_orders, date: file.date }
  limits = Limits {
    max_units: options.max_units,
    max_cost: options.max_cost,
    max_suggestions: options.max_suggestions,
    max_steps: options.max_steps,
  }

  found = coupon.try_code(shop, options.code, shopper, file.items, limits) catch e {
    fail BadInput { message: "in the basket: {e}" }
  }

  outcome = found
    else return Answer { text: report.describe_unknown_code(options.code), is_accepted: false }
  Answer { text: report.describe(outcome), is_accepted: outcome.explanation.verdict is :accepted }
}

// Help exits with 0, which tells a checkout that the code works, and a shopper may type "-h".
fn read_options() -> Options {
  cli.read<Options>("coupon", prints_help: false) catch e {
    if e.reason is :help and Env.args().size > 1 {
      fail cli.invalid("coupon", "-h or --help has to be the only argument")
    }

    fail e
  }
}

fn main() -> u8 {
  options = read_options() catch e { return cli.report(e) }
  answer = run(options) catch e {
    return io.report(2, "coupon: {system.unquoted_line(e.message)}")
  }

  io.with_stdout(add => add(answer.text)) catch e {
    return io.report(3, "coupon: the output is incomplete: {e}")
  }

  if answer.is_accepted { 0 } else { 1 }
}

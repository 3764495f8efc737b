// Puts an explanation in words for the shopper.

import printf
import unicode
import ./basket { Basket, Line }
import ./catalog { Money }
import ./combination { Filling }
import ./coupon { Explanation, Outcome }
import ./promotion { Assessment, Condition, Obstacle, Promotion }
import ./search { Suggestion }
import ./selection { Mark, Scope }
import ./spending { Minimum, Spending }

type Writer { promotion: read Promotion, basket: read Basket, currency_symbol: Str }

pub fn describe(outcome: Outcome) -> Text {
  explanation = outcome.explanation
  promotion = outcome.promotion.value
  writer = Writer { promotion, basket: outcome.basket, currency_symbol: outcome.currency_symbol }
  paragraphs: List<Text> = match explanation.verdict {
    :accepted => [sentence("{promotion.code} works with this basket.")]
      + writer.conditions(explanation.assessment)
      + writer.saving(explanation)

    // These three leave the conditions out, since "you're $2 short" would invite a useless
    // purchase.
    :ineligible => refusal(promotion, explanation.assessment.obstacles.map(describe_obstacle))
    :unattainable => refusal(promotion, explanation.dead_ends.map(describe_dead_end))
    :too_little_stock => [
      sentence("{promotion.code} can't be used right now, because too little is in stock."),
      describe_shortages(promotion, explanation.shortages),
    ]
    :falls_short => [sentence("{promotion.code} doesn't work with this basket yet.")]
      + writer.conditions(explanation.assessment)
      + [writer.advice(explanation)]
      + writer.top_up(explanation)
  }

  paragraphs.join("\n")
}

// What an ineligible shopper reads has nothing to do with their basket, or with any suggestion.
pub proof fn the_ineligible_only_hear_why(one: Outcome, other: Outcome) {
  require one.promotion == other.promotion
  require one.explanation.verdict is :ineligible and other.explanation.verdict is :ineligible
  require one.explanation.assessment.obstacles == other.explanation.assessment.obstacles
  claim describe(one) == describe(other)
}

pub fn describe_unknown_code(code: Str) -> Text {
  sentence("There's no promotion with the code \"{code}\". Please check its spelling.")
}

fn refusal(promotion: Promotion, reasons: [Text]) -> List<Text> {
  [
    sentence("{promotion.code} can't be used, and changing the basket won't help."),
    reasons.join(""),
  ]
}

fn describe_dead_end(scope: Scope) -> Text {
  sentence("It asks for {scope.description}, but nothing that the store sells counts toward that.")
}

fn describe_shortages(promotion: Promotion, shortages: [Condition]) -> Text {
  var text = ""
  for at, condition in shortages {
    if promotion.is_repeat(condition, shortages[..at], describe_shortage) { continue }
    text += describe_shortage(promotion.scope_of(condition))
  }

  text
}

fn describe_shortage(scope: Scope) -> Text {
  sentence("It asks for {scope.description}, but there isn't enough in stock.")
}

fn describe_obstacle(obstacle: Obstacle) -> Text {
  match obstacle {
    :not_first_order => "It's only for a first order, and you've ordered before.\n"
    :not_started(first) => "It doesn't start until {first}.\n"
    :expired(last) => "It ended on {last}.\n"
  }
}

fn Writer.conditions(self, assessment: Assessment) -> List<Text> {
  @promotion.conditions().filter_map(condition => match condition {
    :minimum(at) => @minimum(@promotion.minimums[at], assessment.spending[at])
    :place(at) => @place(at, assessment.filling)
    :discount => @nothing_to_discount(assessment)
  })
}

fn Writer.minimum(self, minimum: Minimum, spending: Spending) -> Text {
  rule = "spend {@money(minimum.amount)} on {minimum.scope.description}"
  counted = "{@money(spending.counted)} counts"
  heading = if spending.shortfall == 0 {
    "Met: {rule}. {counted}."
  } else {
    "Not met: {rule}. {counted}, so you're {@money(spending.shortfall)} short."
  }

  sentence(heading) + @lines(row => describe_mark(spending.marks[row]))
}

fn Writer.place(self, at: Size, filling: Filling) -> Text {
  place = @promotion.combination[at]
  rule = "buy {place.quantity} of {place.scope.description}"
  missing = filling.missing[at]
  heading = if missing == 0 { "Met: {rule}." } else { "Not met: {rule}. You need {missing} more." }
  sentence(heading) + @lines(row => {
    mark = filling.marks[row][at]
    if mark is not :counts { return describe_mark(mark) }
    here = filling.used[row][at]
    describe_use(@basket.lines[row].quantity, here, filling.used[row].sum() - here)
  })
}

// This condition only gets a paragraph when it isn't met.
fn Writer.nothing_to_discount(self, assessment: Assessment) -> Text? {
  if not assessment.has_nothing_to_discount() { return none }
  marks = (try assessment.discountable).marks
  wanted = @promotion.scope_of(:discount).description
  sentence("Not met: the discount is for {wanted}, and nothing in your basket gets it.")
    + @lines(row => describe_mark(marks[row]))
}

// Returns a paragraph if the code has a discount.
fn Writer.saving(self, explanation: Explanation) -> List<Text> {
  saving = explanation.saving else return []
  marks = (explanation.assessment.discountable else panic("the code has a discount")).marks
  heading = "You save {@money(saving.total)}, and pay {@money(@basket.cost - saving.total)}."
  shares = @lines(row => {
    if marks[row] is :counts {
      "{@money(saving.shares[row])} off"
    } else {
      describe_mark(marks[row])
    }
  })

  [sentence(heading) + shares]
}

fn describe_mark(mark: Mark) -> Text {
  match mark {
    :counts => "counts"
    :out_of_scope => "doesn't match"
    :excluded(:brand(name)) => "excluded: the brand {name} doesn't count"
    :excluded(:category(label)) => "excluded: nothing in {label} counts"
    :excluded(:product) => "excluded: this product doesn't count"
  }
}

// Says what became of a line's units, which all fit the place.
fn describe_use(quantity: Int, here: Int, elsewhere: Int) -> Text {
  shares: List<(Int, Text)> = [
    (here, if here == 1 or here == quantity { "counts" } else { "count" }),
    (elsewhere, "already used for another part of the combination"),
    (quantity - here - elsewhere, "not needed"),
  ]
  shares
    .filter(((units, _)) => units > 0)
    .map(((units, words)) => if units == quantity { words } else { "{units} {words}" })
    .join(", ")
}

// Lists the basket, with a remark on each line.
fn Writer.lines(self, remark: fn(Size) -> Text) -> Text {
  indented_table(
    List.filled_by(@basket.lines.size, row => {
      line = @basket.lines[row]
      [describe_line(line), @money(line.cost()), remark(row)]
    }),
    [:left, :right, :left],
  )
}

fn Writer.advice(self, explanation: Explanation) -> Text {
  if explanation.suggestions.is_empty() {
    return if explanation.search_was_cut_short {
      "The search for a small addition stopped early, before it had found one.\n"
    } else {
      "No small addition would make the code work.\n"
    }
  }

  choice = if explanation.suggestions.size == 1 { "this" } else { "any one of these" }
  var text = "Add {choice}, and the code will work:\n" + @suggestions(explanation.suggestions)
  if explanation.search_was_cut_short {
    text += "The search stopped early, so there may be cheaper ways.\n"
  }

  text
}

// Returns a paragraph if there's a top-up.
fn Writer.top_up(self, explanation: Explanation) -> List<Text> {
  top_up = explanation.top_up else return []
  ["Or add more of what's in your basket:\n" + @suggestions([top_up])]
}

fn Writer.suggestions(self, suggestions: [Suggestion]) -> Text {
  indented_table(suggestions.map(suggestion => @suggestion(suggestion)), [:right, :left, :left])
}

fn Writer.suggestion(self, suggestion: Suggestion) -> List<Text> {
  var cells: List<Text> = [
    @money(suggestion.cost),
    suggestion.additions.map(describe_line).join(" + "),
  ]
  if @promotion.discount is not none {
    cells.push("saves {@money(suggestion.saving)}, so you pay {@difference(suggestion.extra())}")
  }

  cells
}

fn Writer.difference(self, extra: Money) -> Text {
  if extra > 0 {
    "{@money(extra)} more"
  } else if extra < 0 {
    "{@money(-extra)} less"
  } else {
    "the same"
  }
}

fn describe_line(line: Line) -> Text { "{line.quantity} x {line.product.label}" }

fn Writer.money(self, amount: Money) -> Text { "{@currency_symbol}{amount.text().with_commas()}" }

// Names and codes come from outside, so they mustn't be able to start a line or move the cursor.
fn sentence(text: Str) -> Text { printf.replace_control_chars(text) + "\n" }

fn indented_table(rows: [List<Text>], alignments: [unicode.Align]) -> Text {
  unicode.format_table(rows, alignments).lines().map(line => "  {line}\n").join("")
}

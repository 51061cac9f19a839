// A resident's request: the officer's case reference, the time it was received, and the numbers of
// its erasures. It has nothing of the records, so it can be kept for good.
import ./policy { Instant }

pub type Reference = Text
  where is_reference(it), "has to be 1 to 40 ASCII letters, digits, dashes, dots or slashes"

pub fn is_reference(text: Str) -> Bool {
  1 <= text.size <= 40
    and text.bytes.all(byte => byte is 'a'..='z' | 'A'..='Z' | '0'..='9' | '-' | '.' | '/')
}

// Every command reads all requests, and new erasures are numbered in a row, so they form spans.
pub data Span { first: Size, last: Size }

pub data Request { reference: Text, received: Instant, spans: List<Span> = [] }

pub spec fn covers(spans: [Span], number: Int) -> Bool {
  any span in spans { span.first <= number <= span.last }
}

// Whether it has erasures, and only ones that are numbered up to this count.
pub fn Request.is_within(self, count: Size) -> Bool {
  not @spans.is_empty() and @spans.all(span => 1 <= span.first <= span.last <= count)
}

// The numbers of its erasures.
pub fn Request.numbers(self) -> List<Size> {
  claim every number: Size { result.has(number) == covers(@spans, number) }

  var found = List<Size>()
  for span in @spans {
    for number in span.first..=span.last { found.push(number) }
  }

  found
}

// Adds these erasures, in any order. One that it already has still counts once.
pub fn Request.add(edit self, added: [Size]) {
  claim @reference == old @reference and @received == old @received
  claim every number: Size {
    covers(@spans, number) == (covers(old @spans, number) or added.has(number))
  }

  @spans = spans_of((@numbers() + added).sorted())
}

fn spans_of(numbers: [Size]) -> List<Span> {
  claim every number: Size { covers(result, number) == numbers.has(number) }

  var spans = List<Span>()
  for number in numbers {
    if edit spans.last() is some(span) and span.first <= span.last <= number <= span.last + 1 {
      span.last = number
    } else {
      spans.push(Span { first: number, last: number })
    }
  }

  spans
}

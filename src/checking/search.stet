// Finds every source phrase and verb in a step, in one pass over its text.
pub module

import plant { Source, Verbs }
import unicode
import wording
import extra/multi_search

pub type Action = isolate | verify | work | undo

// `source` is a position in the machine's list, and the rest are byte offsets in the step's text.
pub data Mention { source: Size, start: Size, end: Size } where start < end

// What was found in one step.
pub data Marks {
  mentions: List<Mention>,
  actions: List<Action>,
  verifies_after_isolating: Bool,  // Some verifying verb begins at or after an isolating one.
}

pub fn Marks.has_mention(self) -> Bool { not @mentions.is_empty() }
pub fn Marks.has_verb(self) -> Bool { not @actions.is_empty() }

pub type Meaning = source(Size) | verb(Action)
data Term { text: Text, meaning: Meaning }

// A place where a term appears as whole words. Hits may overlap.
data Hit { meaning: Meaning, start: Size, end: Size } where start < end

// All the verbs, and one machine's phrases. The searcher's needles are in the order of `terms`.
pub type Vocabulary { terms: List<Term>, searcher: multi_search.Searcher }

pub data TooManyPhrases {}

// Whether this part of the text equals one of the phrases, ignoring case.
pub spec fn spells_one_of(phrases: [plant.Wording], text: Str, start: Int, end: Int) -> Bool {
  text.slice(start, end) is some(words)
    and any phrase in phrases { unicode.equals_no_case(words, wording.normalize(phrase)) }
}

pub spec fn has_one_of(phrases: [plant.Wording], text: Str) -> Bool {
  any start: Size {
    any end: Size { spells_one_of(phrases, text, start, end) }
  }
}

// What the plant file lists for a source, or for a kind of step.
pub spec fn listed_for(meaning: Meaning, verbs: Verbs, sources: [Source]) -> [plant.Wording] {
  match meaning {
    :source(source) => if source < sources.size { sources[source].phrases } else { [] }
    :verb(:isolate) => verbs.isolate
    :verb(:verify) => verbs.verify
    :verb(:work) => verbs.work
    :verb(:undo) => verbs.undoing()
  }
}

pub spec fn Vocabulary.has_only(self, verbs: Verbs, sources: [Source]) -> Bool {
  every term in @terms {
    any phrase in listed_for(term.meaning, verbs, sources) {
      term.text == wording.normalize(phrase)
    }
  }
}

spec fn Vocabulary.has_all(self, phrases: [plant.Wording], meaning: Meaning) -> Bool {
  every phrase in phrases {
    any term in @terms {
      term.meaning == meaning and term.text == wording.normalize(phrase)
    }
  }
}

pub fn Vocabulary.new(verbs: Verbs, sources: [Source]) -> Vocabulary fails TooManyPhrases {
  // No phrase or verb is credited to a source or a list that isn't its own.
  claim if succeeds { result.has_only(verbs, sources) }

  // Every verb of every list, and every phrase of every source, is given to the searcher.
  claim if succeeds {
    result.has_all(verbs.isolate, :verb(:isolate))
      and result.has_all(verbs.verify, :verb(:verify))
      and result.has_all(verbs.work, :verb(:work))
      and result.has_all(verbs.undoing(), :verb(:undo))
      and every index, source in sources { result.has_all(source.phrases, :source(index)) }
  }

  claim if succeeds {
    any multi_search.compile(needles, kind, _) returned some(searcher) {
      identical(searcher, result.searcher)
        and kind is :overlapping
        and needles.size == result.terms.size
        and every at, term in result.terms { needles[at] == unicode.folded(term.text) }
    }
  }

  var terms = terms_for(verbs.isolate, :verb(:isolate))
    + terms_for(verbs.verify, :verb(:verify))
    + terms_for(verbs.work, :verb(:work))
    + terms_for(verbs.undoing(), :verb(:undo))
  for index, source in sources { terms.append(terms_for(source.phrases, :source(index))) }

  // The searcher only ignores the case of ASCII, so both sides are folded here. It has to report
  // overlaps, since its longest match may be part of a word and hide a shorter one that isn't.
  needles = terms.map(term => unicode.fold_simple(term.text))
  searcher = multi_search.compile(needles.map(needle => needle.bytes), :overlapping, false)
    else fail TooManyPhrases {}
  Vocabulary { terms, searcher }
}

fn terms_for(phrases: [plant.Wording], meaning: Meaning) -> List<Term> {
  claim result.size == phrases.size
  claim every at, term in result {
    term.meaning == meaning and term.text == wording.normalize(phrases[at])
  }

  phrases.map(phrase => Term { text: wording.normalize(phrase), meaning })
}

pub spec fn are_apart(mentions: [Mention]) -> Bool {
  every j in 0..mentions.size {
    every i in 0..j { mentions[i].end <= mentions[j].start }
  }
}

// Whether this part of the text is, ignoring case, a term that has this meaning.
pub spec fn Vocabulary.spells(self, meaning: Meaning, text: Str, start: Int, end: Int) -> Bool {
  text.slice(start, end) is some(words) and any term in @terms {
    term.meaning == meaning and unicode.equals_no_case(words, term.text)
  }
}

// `text` has to be normalized, as a step's is.
pub fn Vocabulary.mark(self, text: Str) -> Marks {
  // Each mention is inside the text, and no word of it is part of another mention.
  claim every mention in result.mentions { mention.end <= text.size }
  claim are_apart(result.mentions)

  // Nothing is marked that the text doesn't say.
  claim every mention in result.mentions {
    @spells(:source(mention.source), text, mention.start, mention.end)
  }

  claim every action in result.actions {
    any start: Size {
      any end: Size { @spells(:verb(action), text, start, end) }
    }
  }

  // Whatever the search finds is marked, unless something that overlaps it takes its place.
  claim covers_phrases(result.mentions, @find_hits(text))
  claim every action: Action {
    result.actions.has(action) == has_verb(action, @find_hits(text), result.mentions)
  }

  claim result.verifies_after_isolating == has_verbs_in_order(@find_hits(text), result.mentions)

  hits = @find_hits(text)
  mentions = choose_mentions(hits)
  verbs = choose_verbs(hits, mentions)
  var actions = List<Action>()
  for at, verb in verbs {
    invariant every i in 0..at { actions.has(verbs[i].action) }

    actions.push_unique(verb.action)
  }

  Marks { mentions, actions, verifies_after_isolating: verifies_after_isolating(verbs) }
}

// From left to right, and the longest first where several start together.
spec fn are_in_order(hits: [Hit]) -> Bool {
  every j in 0..hits.size {
    every i in 0..j {
      hits[i].start < hits[j].start
        or (hits[i].start == hits[j].start and hits[i].end >= hits[j].end)
    }
  }
}

fn Vocabulary.find_hits(self, text: Str) -> List<Hit> {
  claim are_in_order(result)
  claim every hit in result { hit.end <= text.size }
  claim every hit in result { @spells(hit.meaning, text, hit.start, hit.end) }

  folded = fold(text)
  var hits = List<Hit>()
  @searcher.each_end(folded.text, (folded_end, index) => {
    invariant every hit in hits { hit.end <= text.size }
    invariant every hit in hits { @spells(hit.meaning, text, hit.start, hit.end) }

    folded_start = folded_end - @searcher.needle_size(index)
    if folded.edges[folded_start] is some(start) and folded.edges[folded_end] is some(end) {
      term = @terms[index]

      // The searcher has no claims about this kind of search, so the proofs rest on this test.
      if not unicode.equals_no_case(text[start..end], term.text) {
        panic("the search only finds a term's own text")
      }

      if not (term.is_tag() and is_joined(text, start, end)) {
        hits.push(Hit { meaning: term.meaning, start, end })
      }
    }
  })

  hits.sort_by(hit => (hit.start, -hit.end))
  hits
}

// A tag such as "V-1" names something else when it's part of "V-1-B" or "V-1.2". Other phrases
// don't, as "air" in "air-line" shows.
fn Term.is_tag(self) -> Bool {
  @meaning is :source(_) and @text.bytes.any(byte => byte.is_digit())
}

// Whether a period or a hyphen joins this part of the text to a letter or a digit.
fn is_joined(text: Str, start: Int, end: Int) -> Bool {
  [".", "-"].any(mark => {
    wording.ends_mid_word(text[..start], mark) or wording.starts_mid_word(text[end..], mark)
  })
}

// Folding can change a character's size. So for each offset in `text`, `edges` has the offset in
// the original, or none in the middle of a word, where a term can't start or end.
data Folded { text: Text, edges: List<Size?> }

fn fold(original: Str) -> Folded {
  var text = "", edges = List<Size?>(), follows_word = false
  for (offset, c) in unicode.char_indices(original) {
    is_word = wording.is_word_char(c)
    edges.push(if follows_word and is_word { none } else { offset })
    text.push_char(unicode.fold_char(c))
    edges.grow_to(text.size, none)
    follows_word = is_word
  }

  edges.push(original.size)
  Folded { text, edges }
}

// Each phrase that was found is a mention, or else begins inside one that starts earlier or is
// longer.
spec fn covers_phrases(mentions: [Mention], hits: [Hit]) -> Bool {
  every hit in hits {
    if hit.meaning is :source(_) {
      any mention in mentions {
        mention.start < hit.start < mention.end
          or (mention.start == hit.start and mention.end >= hit.end)
      }
    }
  }
}

// Where phrases overlap, the first hit wins, so "air spring" is never also a mention of "air".
fn choose_mentions(hits: [Hit]) -> List<Mention> {
  proved require are_in_order(hits)
  claim covers_phrases(result, hits)
  claim are_apart(result)
  claim every mention in result {
    any hit in hits {
      hit.meaning == :source(mention.source)
        and hit.start == mention.start
        and hit.end == mention.end
    }
  }

  var mentions = List<Mention>(), free_from = 0
  for at, hit in hits {
    invariant every mention in mentions { mention.end <= free_from }
    invariant covers_phrases(mentions, hits[..at])
    invariant free_from == 0 or any mention in mentions {
      mention.end == free_from
        and any i in 0..at { hits[i].start == mention.start and hits[i].end == free_from }
    }

    if hit.meaning is :source(source) and hit.start >= free_from {
      mentions.push(Mention { source, start: hit.start, end: hit.end })
      free_from = hit.end
    }
  }

  mentions
}

spec fn Hit.is_inside(self, start: Int, end: Int) -> Bool {
  start <= @start and @end <= end and (start < @start or @end < end)
}

spec fn Hit.is_hidden(self, hits: [Hit], mentions: [Mention]) -> Bool {
  (any mention in mentions { @is_inside(mention.start, mention.end) }) or any other in hits {
    other.meaning is :verb(_) and @is_inside(other.start, other.end)
  }
}

spec fn Hit.counts_as(self, action: Action, hits: [Hit], mentions: [Mention]) -> Bool {
  @meaning == :verb(action) and not @is_hidden(hits, mentions)
}

spec fn has_verb(action: Action, hits: [Hit], mentions: [Mention]) -> Bool {
  any hit in hits { hit.counts_as(action, hits, mentions) }
}

spec fn has_verbs_in_order(hits: [Hit], mentions: [Mention]) -> Bool {
  any first in hits {
    any then in hits {
      first.counts_as(:isolate, hits, mentions)
        and then.counts_as(:verify, hits, mentions)
        and first.start <= then.start
    }
  }
}

spec fn Hit.can_hide(self, mentions: [Mention]) -> Bool {
  @meaning is :verb(_)
    or any mention in mentions { mention.start == @start and mention.end == @end }
}

data Verb { action: Action, start: Size }

// A verb doesn't count inside a mention, as in "the bleed valve", or inside a longer verb, as in
// "remove power". A verb that's in two lists counts for both.
fn choose_verbs(hits: [Hit], mentions: [Mention]) -> List<Verb> {
  proved require are_in_order(hits)
  proved require every mention in mentions {
    any hit in hits { hit.start == mention.start and hit.end == mention.end }
  }

  claim every verb in result {
    any hit in hits {
      hit.start == verb.start and hit.counts_as(verb.action, hits, mentions)
    }
  }

  claim every hit in hits {
    if hit.meaning is :verb(action) and not hit.is_hidden(hits, mentions) {
      any verb in result { verb.action == action and verb.start == hit.start }
    }
  }

  mention_spans = Set.of(mentions.map(mention => (mention.start, mention.end)))
  var verbs = List<Verb>(), furthest = (0, 0)
  for at, hit in hits {
    // Of the hits so far that can hide a verb, `furthest` is the first of those that end last.
    invariant furthest == (0, 0) or any i in 0..at {
      hits[i].can_hide(mentions) and furthest == (hits[i].start, hits[i].end)
    }

    invariant every i in 0..at {
      if hits[i].can_hide(mentions) {
        hits[i].end < furthest.1 or (hits[i].end == furthest.1 and hits[i].start >= furthest.0)
      }
    }

    invariant every verb in verbs {
      any found in hits {
        found.start == verb.start and found.counts_as(verb.action, hits, mentions)
      }
    }

    invariant every i in 0..at {
      if hits[i].meaning is :verb(action) and not hits[i].is_hidden(hits, mentions) {
        any verb in verbs { verb.action == action and verb.start == hits[i].start }
      }
    }

    span = (hit.start, hit.end)
    can_hide_verbs = hit.meaning is :verb(_) or mention_spans.has(span)
    prove can_hide_verbs == hit.can_hide(mentions)
    if can_hide_verbs and hit.end > furthest.1 { furthest = span }
    prove if hit.meaning is :verb(_) and span == furthest { not hit.is_hidden(hits, mentions) }
    prove if hit.meaning is :verb(_) and span != furthest { hit.is_hidden(hits, mentions) }
    if hit.meaning is :verb(action) and span == furthest {
      verbs.push(Verb { action, start: hit.start })
    }
  }

  verbs
}

// A verb that's in both lists begins at the same place for both, and so counts.
fn verifies_after_isolating(verbs: [Verb]) -> Bool {
  claim result == any first in verbs {
    any then in verbs {
      first.action is :isolate and then.action is :verify and first.start <= then.start
    }
  }

  first = verbs.filter(verb => verb.action is :isolate).min_by(verb => verb.start) else return false
  verbs.any(verb => verb.action is :verify and verb.start >= first.start)
}

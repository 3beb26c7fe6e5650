// A slow, plain model of `extract`, which shares no code with the package.
import phrases { Phrase, Place }
import ./cases { Case, Documents, longest_name, stems }

pub fn is_name(case: Case, key: [Text]) -> Bool { case.names.any(name => stems(name) == key) }

pub fn size_of(documents: Documents) -> Int { documents.sum(tokens => tokens.size) }

// Returns each run of up to max_words tokens as it's written, in reading order.
pub fn windows(documents: Documents, max_words: Int) -> List<(Place, List<Text>)> {
  var found = List<(Place, List<Text>)>()
  for document, tokens in documents {
    for start in 0..tokens.size {
      for end in start + 1..=min(start + max_words, tokens.size) {
        found.push((Place { document, start }, copy tokens[start..end]))
      }
    }
  }

  found
}

pub fn places_by_stems(documents: Documents, max_words: Int) -> Map<List<Text>, List<Place>> {
  var found = Map<List<Text>, List<Place>>()
  for (place, words) in windows(documents, max_words) {
    if not stems(words).has("") { found.get_or_insert(stems(words), []).push(place) }
  }

  found
}

// This is the likelihood ratio in terms of entropies, and not of expected counts.
fn beats_chance(both: Int, left: Int, right: Int, total: Int) -> Bool {
  if both * total <= left * right { return false }
  cells = entropy([both, left - both, right - both, total - left - right + both])
  2.0 * (entropy([left, total - left]) + entropy([right, total - right]) - cells) >= 3.84
}

fn entropy(counts: [Int]) -> F64 {
  var sum = 0.0
  for count in counts {
    if count > 0 { sum += F64(count) * (F64(counts.sum()) / F64(count)).ln() }
  }

  sum
}

fn overlap(a: Place, a_size: Int, b: Place, b_size: Int) -> Bool {
  a.document == b.document and a.start < b.start + b_size and b.start < a.start + a_size
}

// Returns the place of each word of each occurrence.
fn word_places(places: [Place], size: Int) -> List<Place> {
  places.flat_map(place => List.filled_by(size, k => Place { ..place, start: place.start + k }))
}

// Returns the share of a phrase's words that lie in occurrences of another.
pub fn covered_share(places: [Place], size: Int, other: Phrase) -> F64 {
  words = word_places(places, size)
  others = Set.of(word_places(other.occurrences, other.words.size))
  F64(words.count(word => others.has(word))) / F64(words.size)
}

// Each occurrence of a run has some but not all of the words of one of the name's, and another
// word.
pub fn always_cuts(places: [Place], size: Int, name_places: [Place], name_size: Int) -> Bool {
  places.all(a => name_places.any(b => {
    if not overlap(a, size, b, name_size) { return false }
    (words, name) = (word_places([a], size), word_places([b], name_size))
    0 < name.count(word => words.has(word)) < name_size and words.any(word => not name.has(word))
  }))
}

// Returns the places of each name that has the least count, and is rarer in the background.
pub fn qualifying_names(case: Case) -> Map<List<Text>, List<Place>> {
  there = places_by_stems(case.background, longest_name)
  var places_by_name = places_by_stems(case.text, longest_name)
  places_by_name.retain((key, places) => {
    count_there = there.get(key)?.size else 0
    is_name(case, key)
      and places.size >= case.min_count
      and (count_there == 0
        or count_there * size_of(case.text) < places.size * size_of(case.background))
  })

  places_by_name
}

pub fn model_spread(text: Documents, places: [Place]) -> F64 {
  var spread = 0.0
  for document, tokens in text {
    starts = places.filter(place => place.document == document).map(place => place.start)
    if starts.is_empty() { continue }

    average = F64(tokens.size) / F64(starts.size)
    var sum = 0.0
    for at, start in starts {
      next = starts.get(at + 1) else { starts[0] + tokens.size }
      sum += min(F64(next - start), average)
    }

    spread += (sum / average).sqrt()
  }

  spread
}

fn model_form(text: Documents, places: [Place], size: Int) -> List<Text> {
  forms = places.map(place => copy text[place.document][place.start..place.start + size])
  forms.first_where(form => {
    forms.all(other => forms.count(f => f == other) <= forms.count(f => f == form))
  }) else panic("some form is the commonest")
}

// Returns the phrases in the order they're chosen, and not by score.
fn model_choices(case: Case) -> List<Phrase> {
  here = places_by_stems(case.text, max(case.max_words, longest_name))
  there = places_by_stems(case.background, max(case.max_words, longest_name))
  (total, total_there) = (size_of(case.text), size_of(case.background))
  places_by_name = qualifying_names(case)

  var chosen = List<Phrase>()
  for key in here.keys().sorted_by(key => (-key.size, -here[key].size)) {
    places = here[key]
    count_there = there.get(key)?.size else 0
    if key.size > case.max_words and not is_name(case, key) { continue }
    if places.size < case.min_count { continue }
    if count_there > 0 and count_there * total >= places.size * total_there { continue }
    is_collocation = List.filled_by(key.size - 1, at => at + 1).all(cut => {
      beats_chance(places.size, here[key[..cut]].size, here[key[cut..]].size, total)
    })

    is_overlapped = chosen.any(other => {
      places.all(a => other.occurrences.any(b => overlap(a, key.size, b, other.words.size)))
    })

    cuts_a_name =
      places_by_name.any((name, its_places) => always_cuts(places, key.size, its_places, name.size))
    if not is_name(case, key) and (not is_collocation or is_overlapped or cuts_a_name) { continue }

    discount = chosen.map(other => covered_share(places, key.size, other)).max() else 0.0
    if discount == 1.0 { continue }

    var score = model_spread(case.text, places) * (1.0 - discount)
    if total_there > 0 {
      var chance = if key.size == 1 { 0.0 } else { F64(total_there) }
      for word in key {
        chance *= F64(there.get([word])?.size else 0) / F64(total_there)
      }

      expected = F64(places.size * total_there) / F64(total)
      score *= (expected + chance + 0.5).ln() - (F64(count_there) + chance + 0.5).ln()
    }

    words = model_form(case.text, places, key.size)
    chosen.push(Phrase { words, occurrences: places, score })
  }

  chosen
}

// Takes the best phrase that's left, again and again. Of those that tie for best, give or take
// rounding, it takes the one that was chosen first.
fn by_score(take left: List<Phrase>) -> List<Phrase> {
  var ranked = List<Phrase>()
  while left.map(phrase => phrase.score).max() is some(best) {
    at = left.find_where(phrase => best - phrase.score < 1e-9) else panic("one has that score")
    ranked.push(left.remove(at))
  }

  ranked
}

pub fn model_phrases(case: Case) -> List<Phrase> { by_score(model_choices(case)) }

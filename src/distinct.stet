// Finds as many words as can be used together.
import graph
import ./inventory { Sound }
import ./words { Recording, Word }

// Returns the positions of a largest set of words in which none repeats another.
//
// Taking the words as they come isn't enough: "kör" said as "tjör" would shut out both "tjör" and
// the other "kör". Each word joins a spelling to a pronunciation, so the set is a maximum matching.
pub fn largest_set(words: [Word]) -> List<Size> {
  var spellings = Map<Text, Int>(), pronunciations = Map<List<Sound>, Int>()
  var edges = List<(Int, Int)>()
  for word in words {
    spelling = spellings.get_or_insert(word.key, spellings.size)
    pronunciation = pronunciations.get_or_insert(word.sounds, pronunciations.size)
    edges.push((spelling, words.size + pronunciation))
  }

  network = graph.Network.undirected(2 * words.size, edges) else panic("each edge joins two nodes")
  var partners = network.maximum_matching(), chosen = List<Size>()
  for at, (spelling, pronunciation) in edges {
    if partners[spelling] is some(partner) and Int(partner) == pronunciation {
      chosen.push(at)
      partners[spelling] = none  // Another recording of this word has the same edge.
    }
  }

  chosen
}

// The same, of the recordings at these positions in `pool`. The result has positions in `pool` too.
pub fn largest_among(pool: [Recording], picks: [Size]) -> List<Size> {
  largest_set(picks.map(pick => pool[pick].word)).map(at => picks[at])
}

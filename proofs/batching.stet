// A lemma about the cloths that may give way.

part of batching

// If a bath is still scant when nothing more fits, each cloth that's left out is a heavy one. So
// the light cloths are all in the batch, and together they're too little for the bath.
proof fn scant_batch_has_every_light_cloth(ready: [Job], filled: Load, room: Int, dye: Dye) {
  require is_permutation(filled.batch + filled.left_out, ready) and room <= dye.strength
  require every job in filled.left_out { weight(filled.batch) + job.grams > room }
  require is_too_little(dye.strength - room + weight(filled.batch), dye)
  claim every job in ready {
    job.grams <= weight(filled.batch) or 2 * job.grams > dye.strength
  }

  claim every job in filled.left_out { 2 * job.grams > dye.strength }
  claim light_weight(ready, dye) <= weight(filled.batch)

  prove light_weight(filled.batch, dye) <= weight(filled.batch)
}

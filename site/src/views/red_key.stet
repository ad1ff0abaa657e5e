// Says what the red hatching on a block means.

pub view RedKey(meaning: Str, ...p) {
  <p class="red-key" ...><span class="sample"></span>"Red: {meaning}"</p>
}

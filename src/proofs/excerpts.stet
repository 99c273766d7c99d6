// What's left of a submission's entry when it's shortened.
part of entry

pub proof fn short_text_is_whole(index: Size, text: Str, length: ExcerptLength) {
  require text.char_count() <= length
  claim excerpt(with_reference(index, text), length) == with_reference(index, text)
}

// The whole reference is kept, and then exactly `length` whole characters, which end at byte `end`.
pub proof fn long_text_is_cut_between_characters(index: Size, text: Str, length: ExcerptLength) {
  require text.char_count() > length

  spec end = text.first_chars(length).size
  claim text.is_boundary(end) and text[..end].char_count() == length
  claim excerpt(with_reference(index, text), length) == "S{index + 1}: {text[..end]}..."
}

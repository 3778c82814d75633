EMOJI

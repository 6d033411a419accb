// Something that stops the run, in words for the user. The message may have several lines.
pub data Problem { message: Text }

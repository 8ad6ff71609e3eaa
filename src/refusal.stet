// Why a command did nothing, in words for the person who ran it.

pub data Refusal { message: Text }

pub fn about(subject: Str, reason: Str) -> Refusal { Refusal { message: "{subject}: {reason}" } }

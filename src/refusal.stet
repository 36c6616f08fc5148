// The options don't suit this export, so nothing was written.
pub data Refusal { message: LogLine }

// An adaptive jitter buffer for one singer's voice.

pub module

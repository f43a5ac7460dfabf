// Why there's no report. Each refusal is worded where it's found, and main only prints it.

// A mistake in the file.
pub data Invalid { message: Text }

// The file is sound, but a controller can't be kept, or no allowed cycle has room.
pub data NoPlan { message: Text }

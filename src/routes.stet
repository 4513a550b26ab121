// The one route to each effect. The claims of main and of the functions that are named here would
// say little if other code could go round them.
part of main

// Only the session prints, and main starts it only for a scenario that has been accepted.
claim never uses Console except [session.run]
claim never uses Stdout except [session.run]

// A sensor is called only by its own task, in a round that the monitor has asked for.
claim never uses Player.read except [polling.poll_sensor]
claim never uses polling.poll_sensor except [polling.serve_sensor]
claim never uses polling.serve_sensor except [polling.serve]
claim never uses polling.serve except [monitor.watch]
claim never uses polling.poll except [monitor.watch]

// Only a sensor's task records an outcome, and only the polling can touch it afterward.
claim never uses Tally.record except [polling.serve_sensor]
claim never uses Tally except [polling.poll, polling.serve_sensor]

// A plain long sleep would make a round or an answer late.
claim never uses Timer except [timing.sleep_until]

// P6: while standard error is stuck, this blocks the whole core, and no signal is heeded.
claim never uses Stderr

// Any other write to a stream could have the terminal suspend the program.
claim never uses Net.write except [streams.write_now]

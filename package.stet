stet 55 sha384:26ddffcae810c9e652173bd82c143449b901fbec22662ef3d37be99e9c436ea6b13803723d2f2c6d0cbd96cded67af8a

// All that this program may access. If its code needs more, stet check says what to add.
limits src/main.stet
  may read args
  // A write to this port blocks every task while its reader stalls, whatever signals come. So the
  // program reaches standard error in two other ways. Refusals and errors go through Log, which
  // gives up after a signal. If standard output is lost, the statement goes through a stream from
  // Exec.standard_stream, which holds up only its own task.
  nobody may use Stderr

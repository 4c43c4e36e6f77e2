// The listener's time limits, and how it shares out the connections that it can hold.
import server/listener

pub const options: listener.Options = listener.Options {
  idle_timeout: 5m,
  read_timeout: 30s,
  request_read_timeout: 30s,
  shutdown_timeout: 4s,
  files_per_connection: 0,
  memory_per_connection: 128 << 10,  // The largest board is about 50 KB.

  // A crowd that waited in line would hold every slot, and couldn't be evicted or turned away.
  queues_new_callers: false,

  // A limit for each address would turn the seller away with the crowd, if they share a proxy.
  behind_proxy: true,
}

// What the tasks use to reach the queues between them.
import queue

// What `Queue.with_handle` gives, for calls such as `queue.put` and `queue.pop`.
pub type Handle<T> = concurrent fn(take queue.Request<T>) -> queue.Response<T>

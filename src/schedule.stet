// Decides when the log is sealed.
import ./log

const block_ms = 2 * 60 * 60 * 1000

// Every write reads the log's headers and a query may read all of it, so it's kept small.
const max_log_bytes = 32 << 20

pub fn is_seal_due(extent: log.Extent) -> Bool {
  extent.size >= max_log_bytes or i128(extent.span.last) - extent.span.first >= block_ms
}

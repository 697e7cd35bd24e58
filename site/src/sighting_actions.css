.reason { margin: 0 }

.hint .alert { margin-block: 0 }

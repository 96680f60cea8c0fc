.decimals { margin: 0; }

.call-rows { border: 0; background: none }

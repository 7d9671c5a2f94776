X loud, x medium, o soft, a digit for several strikes, . an empty slot

2026-03-01 17:59:59  40 strikes, 117 bpm, swing 62%
L |.      o    |X   .   .   |X  .  x  o  |.           |
R |X      .    |.   o   o   |.  o  .  .  |X           |

L |X      .    |.   o   o   |.  o  .  .  |X           |
R |.      o    |X   .   .   |X  .  x  o  |.           |

L |.      o    |X   .   .   |X  .  x  o  |.           |
R |X      .    |.   o   o   |.  o  .  .  |X           |

L |X      .    |.   o   o   |.  o  .  .  |X           |
R |.      o    |X   .   .   |X  .  x  o  |.           |

2026-03-01 18:00:14  12 strikes, free timing, half a second to a cell
L |          |       o  |     X X  |       o  |    x     |
R |X   x o   |          |          | X    o   |         X|

L |   o      |
R |          |

2026-03-01 18:00:21  40 strikes, 115 to 120 bpm, swing 64%
L |.      o    |X   .   .   |X  .  x  o  |.           |
R |X      .    |.   o   o   |.  o  .  .  |X           |

L |X      .    |.   o   o   |.  o  .  .  |X           |
R |.      o    |X   .   .   |X  .  x  o  |.           |

L |.      o    |X   .   .   |X  .  X  o  |.           |
R |X      .    |.   o   o   |.  o  .  .  |X           |

L |X      .    |.   x   o   |.  o  .  .  |X           |
R |.      o    |X   .   .   |X  .  x  o  |.           |

2026-03-01 18:00:36  40 strikes, 115 to 120 bpm, swing 64%
L |.      o    |X   .   .   |X  .  x  o  |.           |
R |X      .    |.   o   o   |.  o  .  .  |X           |

L |X      .    |.   o   o   |.  o  .  .  |X           |
R |.      o    |X   .   .   |X  .  x  o  |.           |

L |.      o    |X   .   .   |X  .  x  o  |.           |
R |X      .    |.   x   o   |.  o  .  .  |X           |

L |X      .    |.   o   o   |.  o  .  .  |X           |
R |.      o    |X   .   .   |X  .  x  o  |.           |

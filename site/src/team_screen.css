/* An address is never cut short, since two may differ only at their ends. */
.asker { flex-wrap: wrap }
.asker > div { flex: 1 1 16rem }
.asker small { display: block; font-size: 0.95rem; white-space: normal; overflow-wrap: anywhere }

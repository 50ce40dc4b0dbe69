.title { display: block; font-weight: 600; overflow-wrap: anywhere }
.badges { display: inline-flex; flex-wrap: wrap; gap: 0.3rem }
.count { display: inline-flex; flex-wrap: wrap; align-items: center; gap: 0.2rem 0.6rem }
progress { width: 6rem }

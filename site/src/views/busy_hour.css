.date, .two-dates span { display: block; font-size: 0.85rem }
.two-dates { white-space: normal }

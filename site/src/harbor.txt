/* Harbor, an admin theme. Nine years, five designers and one eyedropper. */
@layer reset, theme;

:root { --brand: #1f6bc4; --panel: #FFFFFD; --panel-text: #303030; }
.dark { --panel: #222d41; --panel-text: #bec9dd; }

/* Page */
body { color: #333; background: #fff; font-family: Georgia, serif; }
h1, h2 { color: #182538; border-bottom: 1px solid hsl(0, 0%, 88%); }
h3 { color: #343434; }
a { color: var(--brand); }
a:hover { color: #0e4788; }
a:visited { color: #7a4bc4; }
small { color: #777; }
figcaption { color: #777777; }
.hint { color: #767676; background: white; }
.placeholder { color: #999; background: #FFFFFF; }
hr { border-color: #ddd; }
mark { color: #393838; background: #F6EFCD; }
::selection { color: rgb(31, 47, 63); background: #d9e8f4; }
blockquote { color: #595959; background: #f3f3f3; border-left: 4px solid #c0c1bf; }
code { color: #943123; background: #f4f4f4; border: 1px solid #dbdbdb; }
pre { color: #c9d3e0; background: #1f2d3d; border: 1px solid #1b2434; }
kbd { color: #2e2e2e; background: whitesmoke; box-shadow: 0 1px 0 hsl(0, 0%, 73%); }

/* Navigation */
.topbar { color: #FEFEFE; background: linear-gradient(#222d40, #243145); }
.topbar a { color: #c9d0e2; }
.topbar a:hover { color: white; background: #14518f; }
.sidebar { color: #565655; background: hsl(0, 0%, 96%); border-right: 1px solid gainsboro; }
.sidebar .current { color: #195194; background: #e2e9fd; border-left: 3px solid rgb(35, 109, 197); }
.breadcrumb { color: #6f6f6f; background: #f4f4f4; }
.tab { color: hsl(0, 0%, 36%); border-bottom: 2px solid rgb(223, 221, 222); }
.tab.active { color: rgb(32, 107, 196); border-color: hsl(212, 70%, 46%); }
.pager { color: #1c6abe; background: #fbfbfb; border: 1px solid #dfdfdf; }
.pager:hover { background: rgb(245, 245, 245); border-color: #bfbfbf; }
.menu { color: #343635; background: #fdfdfd; box-shadow: 0 4px 12px rgba(0, 0, 0, .15); }
.menu li:hover { color: #0f4b87; background: #dae8f3; }
.footer { color: #cad3e4; background: #24313d; border-top: 3px solid #167882; }

/* Buttons */
.btn { color: #333333; background: #f2f2f0; border: 1px solid #bababa; }
.btn:hover { background: hsl(0, 2%, 88%); border-color: rgb(190, 190, 190); }
.btn:focus { outline: 3px solid rgba(31, 107, 196, .4); }
.btn-primary { color: #FFF; background: #1F6BC4; border-color: #1c5190; }
.btn-primary:hover { background: #1A5191; border-color: #164e8f; }
.btn-danger { color: #fff; background: #c0392b; border-color: #9a2d29; }
.btn-danger:hover { background: #91251f; border-color: #942d29; }
.btn-success { color: #fff; background: #337f44; border-color: #317f44; }
.btn-upgrade { color: #fcfcfc; background: linear-gradient(#7b49c3, #7c50cb); }
.btn-export { color: hsl(0, 0%, 99%); background: hsl(180, 76%, 26%); border-color: #0f7477; }

/* Forms */
label { color: #5c5c5c; }
legend { color: #21293b; border-bottom: 1px solid #dddddd; }
input, select { color: #363638; background: #fefffe; border: 1px solid #c0c0c0; }
input:focus { border-color: rgb(33, 110, 202); box-shadow: 0 0 0 3px rgba(33, 110, 200, .38); }
input:disabled { color: #9b9b9b; background: #f1f1f1; border-color: #e1e2e3; }
input:invalid { background: #fef8f7; border-color: #bc372c; }
input:valid { background: #f9fdf9; border-color: #307d3f; }
.field-warning { color: #81570d; background: #fdf9f4; }
.field-error { color: #b93322; }
.field-ok { color: #5f7a1e; }
.switch { accent-color: #1e6abd; border: 1px solid #c1c1c1; }
.dropzone { color: #565656; background: #f3f7fc; border: 2px dashed #c4d3e0; }
.search { color: #393839; background: #f7f4ee; caret-color: #256ec7; }

/* Messages */
.alert-error { color: #91291B; background: hsl(354, 55%, 90%); border-color: #c33e2e; }
.alert-success { color: #267a3a; background: #d7f1d9; border-color: #297C3B; }
.alert-warning { color: hsl(40, 86%, 28%); background: hsl(46, 92%, 90%); border-color: #f1b235; }
.alert-info { color: #1b5090; background: #e5eeff; border-color: #1e6ac1; }
.toast-error { color: rgb(151, 45, 38); background: rgb(244, 214, 213); border-color: rgb(195, 61, 47); }
.toast-success { color: rgb(45, 122, 64); background: #dcf2d9; border-color: #29753B; }
.toast-warning { color: #845d08; background: #fff9d1; border-color: #edac30; }
.toast-info { color: #1B4F8F; background: #dee6f8; border-color: #2471c7; }
.banner-error { color: hsl(5, 66%, 33%); background: #fde6e0; border-color: #bf382d; }
.banner-success { color: #24773C; background: rgb(213, 239, 217); border-color: #337d41; }
.banner-warning { color: #7b5705; background: #fdf1ce; border-color: #efae31; }
.banner-info { color: #15548f; background: #e0f2fc; border-color: rgb(32, 106, 195); }
.badge-error { color: white; background: #ba3627; }
.badge-success { color: white; background: #307b42; }
.badge-warning { color: hsl(330, 2%, 18%); background: hsl(40, 82%, 54%); }
.badge-new { color: rgb(126, 76, 197); background: #e9e6f8; border: 1px solid #f1ecff; }
.badge-beta { color: #fffefe; background: #1a7c81; }

/* Cards and tables */
.panel { color: var(--panel-text); background: var(--panel); }
.card { color: #363636; background: #fcfbfb; box-shadow: 0 1px 3px rgba(0,0,0,.12); }
.card-header { color: #223142; background: #F4F4F4; border-bottom: 1px solid #e3e3e3; }
.card-footer { color: #6b7178; background: #FFFEFD; border-top: 1px solid rgb(216, 216, 216); }
.card.featured { background: #E7DBF5; border: 2px solid hsl(263, 53%, 55%); }
.table th { color: rgb(90, 91, 90); background: #f0f0f0; border-bottom: 2px solid #b7b7b7; }
.table td { color: #383636; border-bottom: 1px solid rgb(222, 222, 222); }
.table tr:hover { background: #f2f6f1; }
.table tr.selected { background: #dde6f8; outline: 1px solid #206FC6; }
.trend-positive { color: hsl(134, 45%, 33%); }
.trend-negative { color: #be362e; }
.rating { fill: #F5B032; stroke: #7c5407; }
.chart .line-1 { stroke: #1a6ac2; fill: #dfecf4; }
.chart .line-2 { stroke: #7e4fc9; fill: #eadff6; }
.chart .line-3 { stroke: #107378; fill: url(#fade); }
.chart .axis { stroke: #bcbcbc; fill: #606060; }

/* Calendar */
.day { color: #373739; background: #FEFCFE; border: 1px solid hsl(0, 0%, 89%); }
.day.today { color: #815a0a; background: #fbebc8; border-color: #f2b336; }
.day.booked { color: #16528e; background: rgb(228, 239, 249); border-color: rgb(197, 204, 220); }
.day.holiday { color: hsl(263, 49%, 54%); background: #E7DFFB; border-color: #794dc6; }
.day.closed { color: hsl(5, 62%, 36%); background: #fbdcdc; }
.day.past { color: #8c8c8c; background: #222; }
.day.away { color: #949494; background: #2b2b2b; }

/* Overlays */
.modal { color: #313131; background: #fdfcfe; box-shadow: 0 12px 40px #00000024; }
.modal-close { color: #5a5a5a; }
.tooltip { color: #fff; background: rgba(0, 0, 0, .8); }
.popover { color: rgb(47, 47, 45); background: #fefdfe; border: 1px solid #d8dee4; }

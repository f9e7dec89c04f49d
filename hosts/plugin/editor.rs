//! Loads a plugin, calls it and unloads it, as an editor would: `editor PLUGIN CASE`. It's built
//! by itself, so that the crate is only in the plugin.

use std::ffi::{c_char, c_int, c_void, CStr, CString};
use std::{mem::transmute, thread, time::Duration};

extern "C" {
    fn dlopen(path: *const c_char, flags: c_int) -> *mut c_void;
    fn dlsym(handle: *mut c_void, name: *const c_char) -> *mut c_void;
    fn dlclose(handle: *mut c_void) -> c_int;
}

const RTLD_NOW: c_int = 2;

/// Dropping it unloads it.
struct Plugin(*mut c_void);

impl Plugin {
    fn load(path: &str) -> Plugin {
        let name = CString::new(path).unwrap();
        // SAFETY: the file is our own plugin.
        let handle = unsafe { dlopen(name.as_ptr(), RTLD_NOW) };
        assert!(!handle.is_null(), "can't load {path}");
        Plugin(handle)
    }

    fn find(&self, name: &CStr) -> *mut c_void {
        // SAFETY: the handle is open.
        let function = unsafe { dlsym(self.0, name.as_ptr()) };
        assert!(!function.is_null(), "the plugin has no {name:?}");
        function
    }

    fn measure(&self, side: u32, one_thread: bool) {
        // SAFETY: that's the function's type in src/lib.rs.
        let far_corner: extern "C" fn(u32, bool) -> u32 =
            unsafe { transmute(self.find(c"far_corner")) };
        assert_eq!(far_corner(side, one_thread), 2 * (side - 1).pow(2));
    }

    fn calls(&self) -> u32 {
        // SAFETY: that's the function's type in src/lib.rs.
        let calls: extern "C" fn() -> u32 = unsafe { transmute(self.find(c"calls")) };
        calls()
    }
}

impl Drop for Plugin {
    fn drop(&mut self) {
        // SAFETY: the handle is open, and none of our calls is under way.
        assert_eq!(unsafe { dlclose(self.0) }, 0);
    }
}

/// Several threads each load a copy under a new name, and unload it after a call of some size. Each
/// then loads that name again, and gets the same copy back, which still works.
fn reload(path: &str) {
    thread::scope(|scope| {
        for side in [1, 2, 64, 500, 2048] {
            for one_thread in [false, true] {
                scope.spawn(move || {
                    let copy = format!("{path}.{side}.{one_thread}");
                    std::fs::copy(path, &copy).unwrap();
                    for calls in 0..3 {
                        let plugin = Plugin::load(&copy);
                        assert_eq!(plugin.calls(), calls);
                        plugin.measure(side, one_thread);
                    }
                });
            }
        }
    });
}

fn main() {
    let args: Vec<String> = std::env::args().collect();
    let path = args[1].clone();
    match args[2].as_str() {
        "all-threads" => Plugin::load(&path).measure(2048, false),
        "one-thread" => {
            thread::spawn(move || Plugin::load(&path).measure(2048, true)).join().unwrap()
        }
        "reloads" => reload(&path),
        case => panic!("there's no case {case}"),
    }

    // The crate's idle helper threads wake within this time.
    thread::sleep(Duration::from_secs(4));
}
